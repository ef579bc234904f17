import ./helpers { plot_of, routine_of }
import ./season { Season }

fn crop(depth: Count, is_puddled: Bool, tramplings: Count) -> Int {
  sheaves_from(Square { ground: :furrow, depth, tramplings }, is_puddled)
}

test "a crop goes by depth, then drainage, then trampling" {
  expect [0, 1, 3, 4, 9].map(depth => crop(depth, false, 0)) == [0, 1, 3, 4, 4]
  expect [1, 3, 9].map(depth => crop(depth, true, 0)) == [0, 1, 2]
  expect crop(4, false, 1) == 3 and crop(4, true, 1) == 1 and crop(2, false, 5) == 0
}

test "a harvest counts each kind of loss" {
  // The strip is left at 4, 1, 3 and 5. The 1 is a pit, the 3 is trampled, and the 5 is missed.
  plot = plot_of([".....", ">5245", "....."])
  season = Season(plot.field, plot.gate, routine_of("lower walk walk walk lift walk back"))
  harvest = Harvest.of(season.finish.field)
  expect harvest.sheaves() == 4 + 0 + 2 + 0 and harvest.most_sheaves() == 16
  expect harvest.percent() == 37
  expect harvest.patches.count(it => it.is_missed()) == 1
  expect harvest.patches.count(it => it.is_trampled()) == 1
  expect harvest.patches.count(it => it.is_puddled()) == 1
  expect harvest.patches.count(it => it.is_thin()) == 2
}
