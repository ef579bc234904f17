// Rain runs downhill from square to square, until the ditch under the hedge carries it off.
import ./field { Count, Field }
import ./grid { Heading, Spot }

must only panic explicitly

// How high the water stands on each square, measured from the bedrock. Where that's no more than
// the soil's depth, the square is dry.
pub fn levels(field: Field) -> List<Int> {
  claim result.size == grid.area
  claim every spot: Spot { is_settled(field, result, spot) }
  claim fills_every_basin(field, result)
  claim terminates

  // Flood everything, and then let it run off until nothing moves.
  var water = List.filled(grid.area, field.total_soil)
  prove every basin: List<Spot> {
    every rim: Int {
      every spot in basin {
        if is_basin(field, basin, rim) { rim <= field.total_soil }
      }
    }
  } by {
    no_rim_is_above_the_flood(field, basin, rim, spot)
  }

  loop {
    invariant water.size == grid.area
    invariant every i in 0..grid.area {
      water[i] >= field.squares[i].depth or (water[i] == 0 and field.squares[i].ground == :hedge)
    }

    invariant fills_every_basin(field, water)
    decreases water.sum()

    lower = List.filled_by(grid.area, i => resting_level(field, water, Spot.at(i)))
    if lower == water { return water }
    water = lower
  }
}

// The ox may ask this thousands of times a year, so it follows the rain from just the one square,
// over all the ground that's no higher, until it finds the ditch.
pub fn has_puddle(field: Field, spot: Spot) -> Bool {
  claim result == (levels(field)[spot.index()] > field.at(spot).depth)
  claim terminates
  claim never panics

  if not field.is_open(spot) { return false }

  height = field.at(spot).depth
  var reached: List<Spot> = [spot], is_reached = List.filled(grid.area, false), done = 0
  is_reached[spot.index()] = true
  while done < reached.size {
    invariant is_flood(field, spot, reached, is_reached) and 0 <= done <= reached.size
    invariant every it in reached[..done] {
      every heading: Heading { is_held(field, reached, it.step(heading), height) }
    }

    decreases grid.area - done

    here = reached[done]
    for turn, heading in Heading.all {
      invariant is_flood(field, spot, reached, is_reached) and done < reached.size
      invariant reached[done] == here
      invariant every way in Heading.all[..turn] { is_held(field, reached, here.step(way), height) }

      next = here.step(heading)
      if not field.is_open(next) { return false }
      if field.at(next).depth <= height and not is_reached[next.index()] {
        is_reached[next.index()] = true
        reached.push(next)
      }
    }

    done += 1
  }

  // The rain has nowhere left to go.
  proof walled_in_squares_are_wet(field, reached, spot)
  true
}

// The squares that rain has run to from `spot`. If water stands there, it stands on all of them.
spec fn is_flood(field: Field, spot: Spot, reached: [Spot], marks: [Bool]) -> Bool {
  height = field.at(spot).depth
  marks.size == grid.area
    and marks.count(it => it) == reached.size
    and reached.has(spot)
    and (every it: Spot { marks[it.index()] == reached.has(it) })
    and (every it in reached { field.is_open(it) and field.at(it).depth <= height })
    and if levels(field) returns water {
      water[spot.index()] <= height or every it in reached { water[it.index()] > height }
    }
}

// Whether rain that comes to `next` stays among these squares, or meets higher soil.
spec fn is_held(field: Field, reached: [Spot], next: Spot, height: Int) -> Bool {
  reached.has(next) or (field.is_open(next) and field.at(next).depth > height)
}

fn resting_level(field: Field, water: [Int], spot: Spot) -> Int {
  proved require water.size == grid.area

  if not field.is_open(spot) { return 0 }

  var spillway = water[spot.index()]
  for heading in Heading.all { spillway = min(spillway, water[spot.step(heading).index()]) }
  max(field.at(spot).depth, spillway)
}

// The ditch is empty. Elsewhere a square is dry, or its puddle is no higher than any neighbor's
// water or dry ground.
spec fn is_settled(field: Field, water: [Int], spot: Spot) -> Bool {
  (level, square) = (water[spot.index()], field.at(spot))
  if square.ground == :hedge { return level == 0 }
  level == square.depth
    or (level > square.depth
      and every heading: Heading { water[spot.step(heading).index()] >= level })
}

// A basin is some squares that are walled in on every side by soil at least `rim` deep. The hedge
// is no wall, since the ditch runs under it.
spec fn is_basin(field: Field, basin: [Spot], rim: Int) -> Bool {
  every spot in basin {
    field.is_open(spot) and every heading: Heading {
      next = spot.step(heading)
      basin.has(next) or (field.is_open(next) and field.at(next).depth >= rim)
    }
  }
}

spec fn fills_every_basin(field: Field, water: [Int]) -> Bool {
  every basin: List<Spot> {
    every rim: Int {
      if is_basin(field, basin, rim) {
        every spot in basin { water[spot.index()] >= rim }
      }
    }
  }
}

// A square of a hollow is under water if there's deeper soil than its own all round the hollow.
proof fn walled_in_squares_are_wet(field: Field, hollow: List<Spot>, spot: Spot) {
  spec rim = field.at(spot).depth + 1

  require hollow.has(spot) and is_basin(field, hollow, rim)

  claim if levels(field) returns water { water[spot.index()] >= rim }

  no_rim_is_above_the_flood(field, hollow, rim, spot)
}

// West of any square of a basin there's a wall, and that's made of the field's soil.
proof fn no_rim_is_above_the_flood(field: Field, basin: [Spot], rim: Int, spot: Spot) {
  require is_basin(field, basin, rim) and basin.has(spot)
  claim rim <= field.total_soil
  decreases spot.column

  next = spot.step(:west)
  if basin.has(next) { no_rim_is_above_the_flood(field, basin, rim, next) }
}

// Whether going this way from a spot reaches the hedge, over no soil that's deeper than `height`.
spec fn leads_out(field: Field, spot: Spot, way: [Heading], height: Int) -> Bool {
  if not field.is_open(spot) { return true }
  heading = way.first() else return false
  field.at(spot).depth <= height and leads_out(field, spot.step(heading), way[1..], height)
}

// However long and crooked a way to the ditch is, water stands no higher than that way's top.
pub proof fn water_takes_any_way_out(field: Field, spot: Spot, way: [Heading], height: Count) {
  require leads_out(field, spot, way, height)
  claim levels(field)[spot.index()] <= height

  if field.is_open(spot) {
    water_takes_any_way_out(field, spot.step(way[0]), way[1..], height)
  }
}

// Water is never left standing where it could run on to a neighbor.
pub proof fn puddles_have_no_way_out(field: Field, spot: Spot, heading: Heading) {
  require field.is_open(spot)

  spec water = levels(field)
  claim water[spot.index()] >= field.at(spot).depth
  claim if water[spot.index()] > field.at(spot).depth {
    water[spot.step(heading).index()] >= water[spot.index()]
  }
}
