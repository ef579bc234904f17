// Rain runs downhill from square to square, until the ditch under the hedge carries it off.
import ./field { Count, Field }
import ./grid { Heading, Spot }

must only panic explicitly

// How high the water stands on each square, measured from the bedrock. Where that's no more than
// the soil's depth, the square is dry.
pub fn levels(field: Field) -> List<Int> {
  claim result.size == grid.area
  claim every spot: Spot { is_settled(field, result, spot) }
  claim fills_every_basin(field, result)
  claim terminates

  // Flood everything, and then let it run off until nothing moves.
  var water = List.filled(grid.area, field.total_soil)
  prove every basin: List<Spot> {
    every rim: Int {
      every spot in basin {
        if is_basin(field, basin, rim) { rim <= field.total_soil }
      }
    }
  } by {
    no_rim_is_above_the_flood(field, basin, rim, spot)
  }

  loop {
    invariant water.size == grid.area
    invariant every i in 0..grid.area {
      water[i] >= field.squares[i].depth or (water[i] == 0 and field.squares[i].ground == :hedge)
    }

    invariant fills_every_basin(field, water)
    decreases water.sum()

    lower = List.filled_by(grid.area, i => resting_level(field, water, Spot.at(i)))
    if lower == water { return water }
    water = lower
  }
}

// How deep the puddle on each square is, or 0 where it's dry.
pub fn puddles(field: Field) -> List<Count> {
  claim result.size == grid.area
  claim every i, depth in result { depth == max(levels(field)[i] - field.squares[i].depth, 0) }

  water = levels(field)
  List.filled_by(grid.area, i => max(water[i], field.squares[i].depth) - field.squares[i].depth)
}

fn resting_level(field: Field, water: [Int], spot: Spot) -> Int {
  proved require water.size == grid.area

  if not field.is_open(spot) { return 0 }

  var spillway = water[spot.index()]
  for heading in Heading.all { spillway = min(spillway, water[spot.step(heading).index()]) }
  max(field.at(spot).depth, spillway)
}

// The ditch is empty. Elsewhere a square is dry, or its puddle is no higher than any neighbor's
// water or dry ground.
spec fn is_settled(field: Field, water: [Int], spot: Spot) -> Bool {
  (level, square) = (water[spot.index()], field.at(spot))
  if square.ground == :hedge { return level == 0 }
  level == square.depth
    or (level > square.depth
      and every heading: Heading { water[spot.step(heading).index()] >= level })
}

// A basin is some squares that are walled in on every side by soil at least `rim` deep. The hedge
// is no wall, since the ditch runs under it.
spec fn is_basin(field: Field, basin: [Spot], rim: Int) -> Bool {
  every spot in basin {
    field.is_open(spot) and every heading: Heading {
      next = spot.step(heading)
      basin.has(next) or (field.is_open(next) and field.at(next).depth >= rim)
    }
  }
}

spec fn fills_every_basin(field: Field, water: [Int]) -> Bool {
  every basin: List<Spot> {
    every rim: Int {
      if is_basin(field, basin, rim) {
        every spot in basin { water[spot.index()] >= rim }
      }
    }
  }
}

// West of any square of a basin there's a wall, and that's made of the field's soil.
proof fn no_rim_is_above_the_flood(field: Field, basin: [Spot], rim: Int, spot: Spot) {
  require is_basin(field, basin, rim) and basin.has(spot)
  claim rim <= field.total_soil
  decreases spot.column

  next = spot.step(:west)
  if basin.has(next) { no_rim_is_above_the_flood(field, basin, rim, next) }
}

// Whether going this way from a spot reaches the hedge, over no soil that's deeper than `height`.
spec fn leads_out(field: Field, spot: Spot, way: [Heading], height: Int) -> Bool {
  if not field.is_open(spot) { return true }
  heading = way.first() else return false
  field.at(spot).depth <= height and leads_out(field, spot.step(heading), way[1..], height)
}

// However long and crooked a way to the ditch is, water stands no higher than that way's top.
pub proof fn water_takes_any_way_out(field: Field, spot: Spot, way: [Heading], height: Count) {
  require leads_out(field, spot, way, height)
  claim levels(field)[spot.index()] <= height

  if field.is_open(spot) {
    water_takes_any_way_out(field, spot.step(way[0]), way[1..], height)
  }
}

// Water goes by the soil's depth and the hedge alone, so winter doesn't move a puddle.
pub proof fn like_soil_holds_like_water(one: Field, other: Field) {
  require have_like_soil(one, other)
  claim every at in 0..grid.area { levels(one)[at] == levels(other)[at] }

  prove every at in 0..grid.area { levels(one)[at] == levels(other)[at] } by {
    like_soil_holds_no_less(one, other, Spot.at(at))
    like_soil_holds_no_less(other, one, Spot.at(at))
  }
}

spec fn have_like_soil(one: Field, other: Field) -> Bool {
  every spot: Spot {
    one.at(spot).depth == other.at(spot).depth and one.is_open(spot) == other.is_open(spot)
  }
}

// The squares that are flooded to this one's level are a basin, in either field.
proof fn like_soil_holds_no_less(one: Field, other: Field, spot: Spot) {
  require have_like_soil(one, other)
  claim levels(one)[spot.index()] <= levels(other)[spot.index()]

  water = levels(one)
  rim = water[spot.index()]
  basin = List
    .filled_by(grid.area, i => Spot.at(i))
    .filter(it => one.at(it).depth < rim <= water[it.index()])
  prove every it: Spot {
    basin.has(it) == (one.at(it).depth < rim <= water[it.index()])
  }

  prove is_basin(other, basin, rim)
}

// Water is never left standing where it could run on to a neighbor.
pub proof fn puddles_have_no_way_out(field: Field, spot: Spot, heading: Heading) {
  require field.is_open(spot)

  spec water = levels(field)
  claim water[spot.index()] >= field.at(spot).depth
  claim if water[spot.index()] > field.at(spot).depth {
    water[spot.step(heading).index()] >= water[spot.index()]
  }
}
