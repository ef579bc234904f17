import ./helpers { plot_of, routine_of }
import ./season { Season }

fn crop(depth: Count, is_puddled: Bool, tramplings: Count) -> Int {
  sheaves_from(Square { ground: :furrow, depth, tramplings }, is_puddled)
}

test "a crop goes by depth, then drainage, then trampling" {
  expect [0, 1, 3, 4, 9].map(depth => crop(depth, false, 0)) == [0, 1, 3, 4, 4]
  expect [1, 3, 9].map(depth => crop(depth, true, 0)) == [0, 1, 2]
  expect crop(4, false, 1) == 3 and crop(4, true, 1) == 1 and crop(2, false, 5) == 0
}

test "a harvest counts each kind of loss" {
  // The strip is left at 4, 1, 3 and 5. The 1 is a pit, the 3 is trampled, and the 5 is missed.
  plot = plot_of([".....", ">5245", "....."])
  season = Season(plot.field, plot.gate, routine_of("lower walk walk walk lift walk back"))
  harvest = Harvest.of(season.finish.field)
  expect harvest.sheaves() == 4 + 0 + 2 + 0 and harvest.most_sheaves() == 16
  expect harvest.percent() == 37
  expect harvest.patches.count(it => it.is_missed()) == 1
  expect harvest.patches.count(it => it.is_trampled()) == 1
  expect harvest.patches.count(it => it.is_puddled()) == 1
  expect harvest.patches.count(it => it.is_thin()) == 2
}

test "a square is trampled however many times he has stepped on it" {
  tramplings: Count = each(0, 1, 2, 7)
  patch = Patch(Square { ground: :furrow, depth: 4, tramplings }, 0)
  expect patch.is_trampled() == (tramplings != 0)
}

test "a puddle on grass spoils no crop, and one on stubble is still counted" {
  // The grass in the middle is two deep and the stubble one, and both are walled in.
  harvest = Harvest.of(plot_of([">5555", "5.515", "55555"]).field)
  expect harvest.patches.filter(it => it.water > 0).map(it => (it.square.ground, Int(it.water)))
    == [(:grass, 3), (:stubble, 4)]
  expect harvest.patches.filter(it => it.is_puddled()).map(it => it.square.ground) == [:stubble]
}

test "a field with no cropland gives nothing" {
  expect Harvest.of(plot_of([">.."]).field).percent() == 0
}
