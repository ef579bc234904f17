// Rain runs downhill from square to square, until the ditch under the hedge carries it off.
import ./field { Field }
import ./grid { Heading, Spot }

// How high the water stands on each square, measured from the bedrock. Where that's no more than
// the soil's depth, the square is dry.
pub fn levels(field: Field) -> List<Int> {
  claim result.size == grid.area
  claim every i in 0..grid.area { result[i] == resting_level(field, result, Spot.at(i)) }

  // Flood everything, and then let it run off until nothing moves.
  var water = List.filled(grid.area, field.total_soil)
  loop {
    lower = List.filled_by(grid.area, i => resting_level(field, water, Spot.at(i)))
    if lower == water { return water }
    water = lower
  }
}

fn resting_level(field: Field, water: [Int], spot: Spot) -> Int {
  if not field.is_open(spot) { return 0 }

  var spillway = water[spot.index()]
  for heading in Heading.all { spillway = min(spillway, water[spot.step(heading).index()]) }
  max(field.at(spot).depth, spillway)
}

// Water is never left standing where it could run on to a neighbor.
pub proof fn puddles_have_no_way_out(field: Field, spot: Spot, heading: Heading) {
  require field.is_open(spot)

  spec water = levels(field)
  claim water[spot.index()] >= field.at(spot).depth
  claim if water[spot.index()] > field.at(spot).depth {
    water[spot.step(heading).index()] >= water[spot.index()]
  }
}
