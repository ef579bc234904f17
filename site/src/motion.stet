// The line that the ox follows across the picture, and where he is partway along it.
import ./field { Field }
import ./frame { center_x, center_y, open_spots }
import ./grid { Spot }
import ./ox { Ox }
import ./season { Move, Season }

// What one order did. A turn curves toward `corner`, which for a straight pace is where it ends.
pub data Stride { from: Ox, corner: Spot, to: Ox, degrees_turned: Int }

pub fn Stride.between(from: Ox, to: Ox) -> Stride {
  if from.heading == to.heading {
    return Stride { from, corner: to.spot, to, degrees_turned: 0 }
  }

  degrees_turned = if to.heading == from.heading.right() { 90 } else { -90 }
  Stride { from, corner: from.spot.step(from.heading), to, degrees_turned }
}

pub data Pose { x: F64, y: F64, degrees: F64, is_plowing: Bool }

// `part` runs from 0 at the stride's start to 1 at its end.
pub fn Stride.pose(self, part: F64) -> Pose {
  bend = if @degrees_turned == 0 { 0.0 } else { 1.0 }
  Pose {
    x: along(center_x(@from.spot), center_x(@corner), center_x(@to.spot), part, bend),
    y: along(center_y(@from.spot), center_y(@corner), center_y(@to.spot), part, bend),
    degrees: F64(@from.heading.degrees) + F64(@degrees_turned) * part,
    is_plowing: @from.is_plowing,
  }
}

// A straight line, plus as much of a quadratic curve's bulge as `bend` asks for.
fn along(start: Int, corner: Int, end: Int, part: F64, bend: F64) -> F64 {
  bulge = F64(2 * corner - start - end) * part * (1.0 - part)
  F64(start) + F64(end - start) * part + bend * bulge
}

// The ox after each order that moves him. Checks, and orders that leave him standing, aren't in it.
pub fn path_of(season: Season) -> List<Ox> {
  season.moves().filter(move => move.order is not :lower | :lift).map(move => move.to)
}

// An SVG path of all the ground that he covers with the plow down, or else with it up.
pub fn trail(season: Season, is_plowing: Bool) -> Text {
  var pieces = Set<Text>()
  for move in season.moves() {
    if move.from.spot != move.to.spot and cuts(move) == is_plowing {
      pieces.add(piece_for(Stride.between(move.from, move.to)))
    }
  }

  var path = ""
  for piece in pieces { path.add(piece) }
  path
}

fn cuts(move: Move) -> Bool { move.from.is_plowing and move.order != :back }

fn piece_for(stride: Stride) -> Text {
  "M{point(stride.from.spot)}Q{point(stride.corner)} {point(stride.to.spot)}"
}

fn point(spot: Spot) -> Text { "{center_x(spot)} {center_y(spot)}" }

// The squares that passed soil on during an order. They're the shallower for it, except that a
// right turn's second square is first thrown a unit.
pub fn throws(before: Field, after: Field) -> List<Spot> {
  spots = open_spots(before)
  landings = spots
    .filter(spot => after.at(spot).depth < before.at(spot).depth)
    .map(spot => spot.step(after.at(spot).cut.right()))
  spots.filter(spot => after.at(spot).depth < before.at(spot).depth + Int(landings.has(spot)))
}
