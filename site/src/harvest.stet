// What a field gives at the end of a year.
import ./field { Count, Field, Square }
import ./water

// A square gives a sheaf for each unit of soil, up to this many.
pub const full_crop = 4

pub type Sheaves = Int where 0 <= it <= full_crop

// Only a furrow is sown. A puddle halves its crop, and then each trampling costs a sheaf.
pub fn sheaves_from(square: Square, is_puddled: Bool) -> Sheaves {
  claim result <= square.depth
  claim if square.ground != :furrow { result == 0 }
  claim (result == full_crop)
    == (square.ground == :furrow
      and square.depth >= full_crop
      and not is_puddled
      and square.tramplings == 0)

  if square.ground != :furrow { return 0 }
  grown = min(square.depth, full_crop)
  standing = if is_puddled { grown / 2 } else { grown }
  max(standing - square.tramplings, 0)
}

// A sown square's crop goes by its depth, its drainage and its trampling, and by nothing else. It's
// never the worse for having more soil, less water or fewer hooves.
pub proof fn better_ground_never_gives_less(good: Square, poor: Square, wet: Bool, wetter: Bool) {
  require good.ground == :furrow and poor.ground == :furrow
  require good.depth >= poor.depth and good.tramplings <= poor.tramplings and (wetter or not wet)
  claim sheaves_from(good, wet) >= sheaves_from(poor, wetter)
}

// One square of the harvest map. `water` is how deep the puddle on it is.
pub data Patch { square: Square, water: Count, sheaves: Sheaves }

pub fn Patch.is_missed(self) -> Bool { @square.ground == :stubble }
pub fn Patch.is_trampled(self) -> Bool { @square.tramplings > 0 }
pub fn Patch.is_puddled(self) -> Bool { @water > 0 and @square.is_cropland() }
pub fn Patch.is_thin(self) -> Bool { @square.ground == :furrow and @square.depth < full_crop }

pub data Harvest { patches: List<Patch> }

pub fn Harvest.of(field: Field) -> Harvest {
  claim result.patches.size == field.squares.size
  claim every i, patch in result.patches {
    patch.square == field.squares[i]
      and patch.sheaves == sheaves_from(patch.square, patch.water > 0)
  }

  claim every i, patch in result.patches {
    (patch.water > 0) == (water.levels(field)[i] > field.squares[i].depth)
  }

  levels = water.levels(field)
  Harvest { patches: List.filled_by(levels.size, i => patch_of(field.squares[i], levels[i])) }
}

fn patch_of(square: Square, water_level: Int) -> Patch {
  puddle = max(water_level - square.depth, 0)
  Patch { square, water: puddle, sheaves: sheaves_from(square, puddle > 0) }
}

pub fn Harvest.sheaves(self) -> Int { @patches.sum(patch => patch.sheaves) }

pub fn Harvest.most_sheaves(self) -> Int {
  full_crop * @patches.count(patch => patch.square.is_cropland())
}

// This is rounded down, so that 100 means that not a sheaf was lost.
pub fn Harvest.percent(self) -> Int {
  if @most_sheaves() == 0 { 0 } else { 100 * @sheaves() / @most_sheaves() }
}
