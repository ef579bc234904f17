import ./helpers { depths, plot_of, routine_from, routine_of, spot }
import ./routine { Card }

fn season_of(rows: [Str], orders: Str) -> Season {
  plot = plot_of(rows)
  Season(plot.field, plot.gate, routine_of(orders))
}

test "Until looks before each round, so it may do nothing" {
  expect season_of([">444."], "until.grass.ahead walk end").finish.ox.spot == spot(4, 1)
  expect season_of([">.44."], "until.grass.ahead walk end").finish.ox.spot == spot(1, 1)
}

test "If does its cards once, or skips them" {
  season = season_of([">444"], "if.stubble.ahead walk end if.hedge.ahead walk end")
  expect season.finish.ox.spot == spot(2, 1) and season.ending == :finished
  expect season.beats.map(beat => beat.line) == [0, 1, 3]
}

test "the hedge ends the year, and what was plowed stays plowed" {
  season = season_of([">44", "..."], "lower repeat walk end")
  expect season.ending == :hedge(2) and depths(season.finish.field) == "233 233"
}

test "dusk falls after 400 orders" {
  season = season_of([">4"], "repeat walk back end")
  expect season.ending == :dusk and season.beats.size == 400
}

test "a loop with nothing to do is given up, but a long row of checks isn't" {
  expect season_of([">4"], "repeat if.hedge.ahead walk end end").ending is :stuck(_)
  expect season_of([">4"], "if.no.hedge.ahead end ".repeat(29) + "walk").ending == :finished
}

test "an empty routine leaves the field alone" {
  season = season_of([">4"], "")
  expect season.ending == :finished and season.finish == season.start
}

test "a replay ends where the year did" (picks: List<(u8, Card)>) {
  plot = plot_of([">4440.", ".4144.", "..444.", ".4444"])
  season = Season(plot.field, plot.gate, routine_from(picks))
  expect season.team_after(season.beats.size) == season.finish
}
