// A field's ground and soil. Only the functions in this file can change a field.
import ./grid { Heading, Spot }

// Stubble is cropland that's waiting for the plow, and a furrow is cropland that has had it.
pub type Ground = hedge | grass | stubble | furrow

pub type Count = Int where it >= 0

pub data Square {
  ground: Ground,
  depth: Count,
  // How often the ox has stepped here since it was plowed this year.
  tramplings: Count = 0,
  // The way that the plow last went through, which only matters to the drawing.
  cut: Heading = :east,
}

pub fn Square.is_cropland(self) -> Bool { @ground is :stubble | :furrow }

// A field includes its headlands and its hedge, since the plow throws soil onto both.
pub type Field { pub readonly squares: List<Square>, pub readonly total_soil: Int }
  claim @squares.size == grid.area
  claim @squares.sum(square => square.depth) == @total_soil
  // With a hedge all round, soil always has somewhere to land.
  claim every i in 0..grid.area { Spot.at(i).is_inner() or @squares[i].ground == :hedge }

// Returns none unless there's a hedge all round.
pub fn Field.of(take squares: List<Square>) -> Field? {
  claim if result is some(field) { field.squares == squares }

  if squares.size != grid.area { return none }
  for i in 0..grid.area {
    if not Spot.at(i).is_inner() and squares[i].ground != :hedge { return none }
  }

  Field { total_soil: squares.sum(square => square.depth), squares }
}

pub fn Field.at(self, spot: Spot) -> Square { @squares[spot.index()] }

pub fn Field.is_open(self, spot: Spot) -> Bool {
  claim result == (@at(spot).ground != :hedge)
  claim if result { spot.is_inner() }

  @at(spot).ground != :hedge
}

// Cuts a furrow, and throws one unit of soil to the right of `heading` if there's any to throw.
pub fn Field.plow(edit self, spot: Spot, heading: Heading) {
  proved require @is_open(spot) and @at(spot).is_cropland()
  spec thrown = if (old self).at(spot).depth > 0 { 1 } else { 0 }
  spec right = spot.beside(heading, 0, 1)
  claim @total_soil == old @total_soil
  claim @at(spot).ground == :furrow and @at(spot).depth == (old self).at(spot).depth - thrown
  claim @at(spot).tramplings == (old self).at(spot).tramplings
  claim @at(right) == Square { ..(old self).at(right), depth: @at(right).depth }
  claim @at(right).depth == (old self).at(right).depth + thrown
  claim every other: Spot {
    other == spot or other == right or @at(other) == (old self).at(other)
  }

  (here, beside) = (spot.index(), spot.step(heading.right()).index())
  @squares[here].ground = :furrow
  @squares[here].cut = heading
  if @squares[here].depth > 0 {
    @squares[here].depth -= 1
    @squares[beside].depth += 1
  }
}

// Hooves harm only a furrow. Stubble is loosened again when it's plowed.
pub fn Field.tread(edit self, spot: Spot) {
  claim @total_soil == old @total_soil
  spec was = (old self).at(spot)
  claim @at(spot).tramplings == was.tramplings + Int(was.ground == :furrow)
  claim @at(spot).ground == was.ground and @at(spot).depth == was.depth
  claim every other: Spot { other == spot or @at(other) == (old self).at(other) }

  edit square = @squares[spot.index()]
  if square.ground == :furrow { square.tramplings += 1 }
}

// By spring the furrows are stubble and the hoofprints have gone, but the soil is where it was
// left.
pub fn Field.next_spring(self) -> Field {
  claim result.total_soil == @total_soil
  claim every spot: Spot { result.at(spot).depth == @at(spot).depth }
  claim every spot: Spot { result.is_open(spot) == @is_open(spot) }
  claim every spot: Spot {
    result.at(spot).tramplings == 0
      and result.at(spot).ground
        == if @at(spot).ground == :furrow { :stubble } else { @at(spot).ground }
  }

  Field { squares: @squares.map(weathered), total_soil: @total_soil }
}

fn weathered(square: Square) -> Square {
  Square {
    ground: if square.is_cropland() { :stubble } else { square.ground },
    depth: square.depth,
  }
}
