import ./helpers { depths, plot_of, routine_from, routine_of }
import ./routine { Card }

test "a strip is worn down year by year, until it has nothing to pass" {
  years = work(plot_of([">33", "..."]), routine_of("lower walk walk"), 4)
  expect years.map(year => depths(year.season.finish.field))
    == ["222 233", "211 244", "200 255", "200 255"]
}

test "with no puddle test, he takes the same path each year" (picks: List<(u8, Card)>) {
  routine = routine_from(picks.filter(((_, card)) => card.check()?.sight != :puddle))
  years = work(plot_of([">4440.", ".4144.", "..444.", ".4444"]), routine, 3)
  expect years.all(year => year.season.beats == years[0].season.beats)
}
