import ./lease
import ./routine { Routine }

fn percents(farm: Farm, routine: Routine) -> List<Int> {
  farm.fields.map(it => lease.work(it.plot, routine, farm.years)[farm.years - 1].harvest.percent())
}

fn ribbons(farm: Farm, routine: Routine) -> Int {
  farm.ribbons_for(percents(farm, routine), routine.card_count())
}

test "no farm is solved at the start, and every plowman's routine pays the rent" {
  farm = all[each(0..all.size)]
  expect ribbons(farm, farm.starter) == 0
  expect ribbons(farm, farm.plowman) >= 1
}

// These are spoilers.
const best_routines: List<Text> = [
  "lower until.grass.ahead walk end right right until.grass.ahead walk end",
  "lower repeat until.grass.ahead walk end right right until.grass.ahead walk end left left end",
  "lower until.grass.ahead if.stubble.ahead_right right end walk until.no.stubble.ahead_left left end end",
  "walk repeat right back until.no.furrow.ahead_right back end right lower"
    + " until.no.stubble.ahead walk end end",
  "until.hedge.ahead_right walk until.stubble.ahead_right if.no.grass.ahead_right back lower end right"
    + " until.grass.ahead walk end end end",
  "lower repeat until.grass.ahead walk end until.no.furrow.ahead_right back end right end",
  "lower repeat until.no.stubble.ahead_right walk end right back right"
    + " until.grass.ahead_left walk end left back left end",
  "lower until.hedge.ahead_right until.hedge.ahead_right walk if.grass.ahead_right left back left"
    + " end end until.no.stubble.right back right end walk end",
]

test "every ribbon can be won" {
  at = each(0..all.size)
  expect ribbons(all[at], orders(best_routines[at])) == 3
}

test "the farms' ids are all different" { expect Set.of(all.map(farm => farm.id)).size == all.size }
