import ./helpers { plot_of, routine_of, spot }

test "halfway through a turn he has cut the corner, and is half turned" {
  stride = Stride.between(Ox { spot: spot(1, 2) }, Ox { spot: spot(2, 1), heading: :north })
  expect stride.pose(0.5) == Pose { x: 70.0, y: 70.0, degrees: -45.0, is_plowing: false }
  expect stride.pose(1.0) == Pose { x: 80.0, y: 40.0, degrees: -90.0, is_plowing: false }
}

test "a trail tells plowing from walking, and backing is never plowing" {
  plot = plot_of([">44", "444"])
  season = Season(plot.field, plot.gate, routine_of("walk lower right back"))
  expect trail(season, true) == "M80 40Q120 40 120 80"
  expect trail(season, false) == "M40 40Q80 40 80 40M120 80Q120 40 120 40"
}

fn throws_of(rows: [Str], orders: Str) -> List<Spot> {
  plot = plot_of(rows)
  throws(plot.field, Season(plot.field, plot.gate, routine_of(orders)).finish.field)
}

test "a clod flies from each square that passes soil on, and from no other" {
  expect throws_of([">4", "44"], "lower walk") == [spot(2, 1)]
  expect throws_of([">0", "44"], "lower walk") == []
  expect throws_of(["44", ">4"], "lower left") == [spot(2, 1), spot(2, 2)]

  // A right turn's second square is thrown one unit and passes one on, so it ends no shallower.
  expect throws_of([">4", "44"], "lower right") == [spot(2, 1), spot(2, 2)]
  expect throws_of([">4", "40"], "lower right") == [spot(2, 1), spot(2, 2)]
  expect throws_of([">0", "44"], "lower right") == [spot(2, 2)]
  expect throws_of([">4", "4."], "lower right") == [spot(2, 1)]
}
