import random
import ./helpers { plot_of, spot }

fn middle_level(rows: [Str]) -> Int { levels(plot_of(rows).field)[spot(2, 2).index()] }

test "a pit fills to its lowest side, and corners don't leak" {
  expect middle_level([">50", "614", "070"]) == 4
}

test "a hollow drains across the headland, unless it's lower than that" {
  expect middle_level([">44.", ".33.", ".44."]) == 3
  expect middle_level([">44.", ".11.", ".44."]) == 2
}

// Whether water at this height can get from a spot to the hedge, by a search of the plainest kind.
fn escapes(field: Field, from: Spot, height: Int) -> Bool {
  var reached: List<Spot> = [from], next = 0
  while reached.get(next) is some(here) {
    if not field.is_open(here) { return true }
    onward = Heading.all
      .map(heading => here.step(heading))
      .filter(it => not reached.has(it) and (not field.is_open(it) or field.at(it).depth <= height))
    reached.extend(onward)
    next += 1
  }

  false
}

test "water stands at the least height from which it can escape" (seed: u32) {
  var dice = random.new(seed)
  rows = List.filled_by(6, _ => List.filled_by(7, _ => "{dice.below(7)}").join(""))
  field = plot_of([">"] + rows.map(row => row[..])).field
  for i, level in levels(field) {
    if not field.is_open(Spot.at(i)) { continue }
    var height = field.squares[i].depth
    while not escapes(field, Spot.at(i), height) { height += 1 }
    expect level == height
  }
}
