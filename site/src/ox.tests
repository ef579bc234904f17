import ./helpers { depths, plot_of, spot }

fn team_after(rows: [Str], orders: [Order]) -> Team {
  plot = plot_of(rows)
  var team = Team(plot.field, Ox { spot: plot.gate })
  for order in orders {
    if not team.obey(order) { panic("the hedge was in the way") }
  }

  team
}

test "the plow cuts the cropland that he walks onto, and skims over grass" {
  team = team_after([">4.44", "....."], [:lower, :walk, :walk, :lift, :walk])
  expect depths(team.field) == "23244 23222"
  expect team.ox == Ox { spot: spot(4, 1) }
}

test "two turns bring him back two strips over" {
  team = team_after([">.", "..", ".."], [:right, :right])
  expect team.ox == Ox { spot: spot(1, 3), heading: :west }
}

test "backing up between the turns brings him back along the next strip" {
  team = team_after(["..", ">."], [:left, :back, :left])
  expect team.ox == Ox { spot: spot(1, 1), heading: :west }
}

test "a turn plows both of its squares, each to the right of his way at the time" {
  team = team_after([">4", "44"], [:lower, :right])
  expect depths(team.field) == "23 54"
}

test "he won't begin a turn that he has no room to finish" {
  var team = team_after([">4", "."], [:lower])
  expect not team.obey(:right) and not team.obey(:back)
  expect depths(team.field) == "24 2" and team.ox.spot == spot(1, 1)
}

test "backing over a furrow tramples it, and plowing it again moves more soil too" {
  team = team_after([">44", "..."], [:lower, :walk, :walk, :back, :walk])
  expect depths(team.field) == "232 234"
  expect team.field.at(spot(2, 1)).tramplings == 1 and team.field.at(spot(3, 1)).tramplings == 1
}

test "left and right are the ox's own" {
  // He ends in the middle, facing south, with the hedge to the east of him.
  team = team_after([">.", "4.", "4.."], [:right])
  expect Look.all.map(look => team.field.at(team.looks_at(look)).ground)
    == [:hedge, :grass, :grass, :stubble, :stubble]
  expect team.answer(Check { ground: :hedge, look: :left })
  expect not team.answer(Check { ground: :hedge, look: :left, is_negated: true })
  expect not team.answer(Check { ground: :hedge, look: :right })
}
