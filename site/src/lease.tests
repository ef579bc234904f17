import random
import ./helpers { depths, plot_of, routine_from, routine_of }
import ./routine { Card }

test "a strip is worn down year by year, until it has nothing to pass" {
  years = work(plot_of([">33", "..."]), routine_of("lower walk walk"), 4)
  expect years.map(year => depths(year.season.finish.field))
    == ["222 233", "211 244", "200 255", "200 255"]
}

test "with no puddle test, he takes the same path each year" (picks: List<(u8, Card)>) {
  routine = routine_from(picks.filter(((_, card)) => card.check()?.sight != :puddle))
  years = work(plot_of([">4440.", ".4144.", "..444.", ".4444"]), routine, 3)
  expect years.all(year => year.season.beats == years[0].season.beats)
}

test "all year, the wet squares are those of the last harvest map" (seed: u32) {
  var dice = random.new(seed)
  symbols = "#..0123456789999"
  rows = List.filled_by(8, _ => List.filled_by(14, _ => "{Char(symbols[dice.below(16)])}").join(""))
  plot = plot_of([">444"] + rows.map(row => row[..]))
  wander = "lower walk right repeat if.hedge.ahead back right end walk end"
  var map = Harvest.of(plot.field)
  for year in work(plot, routine_of(wander), 3) {
    for team in [year.season.start, year.season.finish] {
      for i, patch in map.patches { expect team.is_wet(Spot.at(i)) == (patch.water > 0) }
    }

    map = year.harvest
  }
}
