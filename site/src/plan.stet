// Reads a field from a plan that's drawn in text.
import ./field { Field, Square }
import ./grid { Spot }

// Headlands are worn lower than the cropland, so a shallow hollow can still drain across them.
const headland_depth = 2

// A field before its first year, and the gate where the ox comes in.
pub type Plot { pub readonly field: Field, pub readonly gate: Spot }
  claim @field.is_open(@gate)

// In a plan, a digit is cropland of that depth, `.` is grass, `>` is the gate, and the rest is
// hedge. The plan's corner is the grid's. Returns none if it has no gate, or doesn't fit.
pub fn Plot.read(plan: Str) -> Plot? {
  var squares = List.filled(grid.area, Square { ground: :hedge, depth: 0 })
  var gate: Spot? = none
  for row, line in plan.lines() {
    for column, symbol in line.bytes {
      spot = Spot { column: try grid.Column.of(column), row: try grid.Row.of(row) }
      squares[spot.index()] = square_for(symbol)
      if symbol == '>' { gate = spot }
    }
  }

  Plot.of(squares, try gate)
}

// Returns none unless there's a hedge all round, and the gate isn't in it.
pub fn Plot.of(take squares: List<Square>, gate: Spot) -> Plot? {
  field = try Field.of(squares)
  if field.is_open(gate) { Plot { field, gate } } else { none }
}

pub fn square_for(symbol: u8) -> Square {
  match symbol {
    '0'..='9' => Square { ground: :stubble, depth: symbol - '0' }
    '.' | '>' => Square { ground: :grass, depth: headland_depth }
    else => Square { ground: :hedge, depth: 0 }
  }
}
