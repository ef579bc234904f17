// The hedge, and the trees in the pasture beyond it.
import random
import ./field { Field }
import ./frame { Frame, center_x, center_y, open_spots, square_size }
import ./grid { Spot }

data Bush { x: Int, y: Int, radius: Int }

// Bushes are scattered by a fixed seed, so a field looks the same each time that it's drawn.
fn plant(field: Field, frame: Frame) -> List<Bush> {
  open = open_spots(field)
  var dice = random.new(7), bushes = List<Bush>()
  for row in frame.top / square_size - 1..=(frame.top + frame.height) / square_size + 1 {
    for column in frame.left / square_size - 1..=(frame.left + frame.width) / square_size + 1 {
      (x, y) = (column * square_size, row * square_size)
      distance = distance_to(open, column, row)
      if distance == 1 {
        bushes.append(clump(x, y, edit dice))
      } else if distance > 1 and dice.below(9) == 0 {
        bushes.push(Bush {
          x: x + dice.below(9),
          y: y + dice.below(9),
          radius: 12 + dice.below(10),
        })
      }
    }
  }

  bushes
}

// The bushes on one square of hedge.
fn clump(x: Int, y: Int, edit dice: random.Rng) -> List<Bush> {
  var bushes = List<Bush>()
  for (dx, dy) in [(-9, -9), (9, -9), (-9, 9), (9, 9)] {
    (jitter_x, jitter_y) = (dice.below(5) - 2, dice.below(5) - 2)
    bushes.push(Bush { x: x + dx + jitter_x, y: y + dy + jitter_y, radius: 11 + dice.below(4) })
  }

  bushes
}

fn distance_to(spots: [Spot], column: Int, row: Int) -> Int {
  spots.map(spot => max((spot.column - column).abs(), (spot.row - row).abs())).min() else 0
}

// One path for all the bushes, with each circle moved by `shift` and scaled by `percent`.
fn circles(bushes: [Bush], shift: Int, percent: Int) -> Text {
  bushes
    .map(bush => {
      r = bush.radius * percent / 100
      "M{bush.x + shift - r} {bush.y + shift}a{r} {r} 0 1 0 {2 * r} 0a{r} {r} 0 1 0 {-2 * r} 0"
    })
    .join("")
}

pub view Scenery(field: Field, frame: Frame) { <Bushes bushes={plant(field, frame)}/> }

// Each square has its own seed, so that painting one doesn't stir the rest.
fn clump_on(spot: Spot) -> List<Bush> {
  var dice = random.new(spot.index())
  clump(center_x(spot), center_y(spot), edit dice)
}

pub view Hedge(spots: [Spot]) { <Bushes bushes={spots.flat_map(clump_on)}/> }

view Bushes(bushes: [Bush]) {
  <g class="scenery">
    <path class="shade" d={circles(bushes, 3, 100)}/>
    <path class="leaves" d={circles(bushes, 0, 100)}/>
    <path class="lit" d={circles(bushes, -2, 68)}/>
    <path class="bright" d={circles(bushes, -4, 30)}/>
  </g>
}
