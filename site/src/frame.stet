// How a field is fitted into its picture. The drawing's unit is a fortieth of a square.
import ./field { Field }
import ./grid { Spot }

pub const square_size = 40

// Every picture is five wide by three high, so that the page doesn't jump between fields.
pub data Frame { left: Int, top: Int, width: Int, height: Int }

pub fn Frame.around(field: Field) -> Frame {
  open = open_spots(field)
  (left, right) = extent(open.map(spot => center_x(spot)))
  (top, bottom) = extent(open.map(spot => center_y(spot)))
  margins = square_size * 7 / 2
  fifth = max((right - left + margins).ceil_div(5), (bottom - top + margins).ceil_div(3))
  Frame {
    left: (left + right - 5 * fifth) / 2,
    top: (top + bottom - 3 * fifth) / 2,
    width: 5 * fifth,
    height: 3 * fifth,
  }
}

fn extent(numbers: [Int]) -> (Int, Int) { (numbers.min() else 0, numbers.max() else 0) }

pub fn open_spots(field: Field) -> List<Spot> {
  List.filled_by(grid.area, i => Spot.at(i)).filter(spot => field.is_open(spot))
}

pub fn center_x(spot: Spot) -> Int { spot.column * square_size }
pub fn center_y(spot: Spot) -> Int { spot.row * square_size }

// The transform that puts something that's drawn round the origin on a square.
pub fn onto(spot: Spot) -> Text { "translate({center_x(spot)} {center_y(spot)})" }
