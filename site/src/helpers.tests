import ./field { Field }
import ./grid { Spot }
import ./plan { Plot }

// Makes a plot from its rows, and puts a hedge round them.
pub fn plot_of(rows: [Str]) -> Plot {
  Plot.read("#\n" + rows.map(row => "#{row}").join("\n")) else panic("the plan is faulty")
}

pub fn spot(column: grid.Column, row: grid.Row) -> Spot { Spot { column, row } }

// The depths of all that isn't hedge, with a space between the rows.
pub fn depths(field: Field) -> Text {
  field.squares.chunks(grid.columns)
    .map(row => row.filter(it => it.ground != :hedge).map(it => "{it.depth}").join(""))
    .filter(row => not row.is_empty())
    .join(" ")
}
