import ./field { Ground, Square }
import ./helpers { depths, plot_of, spot }

fn team_after(rows: [Str], orders: [Order]) -> Team {
  plot = plot_of(rows)
  var team = Team(plot.field, Ox { spot: plot.gate })
  for order in orders {
    if not team.obey(order) { panic("the hedge was in the way") }
  }

  team
}

test "the plow cuts the cropland that he walks onto, and skims over grass" {
  team = team_after([">4.44", "....."], [:lower, :walk, :walk, :lift, :walk])
  expect depths(team.field) == "23244 23222"
  expect team.ox == Ox { spot: spot(4, 1) }
}

test "two turns bring him back two strips over" {
  team = team_after([">.", "..", ".."], [:right, :right])
  expect team.ox == Ox { spot: spot(1, 3), heading: :west }
}

test "backing up between the turns brings him back along the next strip" {
  team = team_after(["..", ">."], [:left, :back, :left])
  expect team.ox == Ox { spot: spot(1, 1), heading: :west }
}

test "a turn plows both of its squares, each to the right of his way at the time" {
  team = team_after([">4", "44"], [:lower, :right])
  expect depths(team.field) == "23 54"
}

test "he won't begin a turn that he has no room to finish" {
  var team = team_after([">4", "."], [:lower])
  expect not team.obey(:right) and not team.obey(:back)
  expect depths(team.field) == "24 2" and team.ox.spot == spot(1, 1)
}

test "backing over a furrow tramples it, and plowing it again moves more soil too" {
  team = team_after([">44", "..."], [:lower, :walk, :walk, :back, :walk])
  expect depths(team.field) == "232 234"
  expect team.field.at(spot(2, 1)).tramplings == 1 and team.field.at(spot(3, 1)).tramplings == 1
}

test "left and right are the ox's own" {
  // He ends in the middle, facing south, with the hedge to the east of him.
  team = team_after([">.", "4.", "4.."], [:right])
  expect Look.all.map(look => team.field.at(team.looks_at(look)).ground)
    == [:hedge, :grass, :grass, :stubble, :stubble]
  expect team.answer(Check { sight: :hedge, look: :left })
  expect not team.answer(Check { sight: :hedge, look: :left, is_negated: true })
  expect not team.answer(Check { sight: :hedge, look: :right })
}

fn sights(team: Team, look: Look) -> List<Sight> {
  Sight.all.filter(sight => team.answer(Check { sight, look }))
}

test "a puddle can lie on grass or cropland, which is still that ground, but never on hedge" {
  team = team_after(["..#9.", "9>.19", ".999."], [])
  expect sights(team, :ahead) == [:grass] and sights(team, :ahead_left) == [:hedge]

  rows = [".999.", "9>.19", ".999."]
  expect sights(team_after(rows, []), :ahead) == [:grass, :puddle]
  dammed = team_after(rows, [:walk])
  expect sights(dammed, :ahead) == [:stubble, :puddle] and sights(dammed, :left) == [:stubble]
  expect not dammed.answer(Check { sight: :puddle, look: :ahead, is_negated: true })
  expect dammed.answer(Check { sight: :puddle, look: :left, is_negated: true })
}

// The same ox on the same soil, after the next rain.
fn rained_on(team: Team) -> Team { Team(team.field, team.ox) }

test "a puddle that he digs or drains is as it was until the next rain" {
  expect sights(team_after([".4.", ">24", ".4."], []), :ahead) == [:stubble]
  dug = team_after([".4.", ">24", ".4."], [:lower, :walk, :back])
  expect sights(dug, :ahead) == [:furrow] and sights(rained_on(dug), :ahead) == [:furrow, :puddle]

  rows = [".44.", ">324", ".44."]
  expect sights(team_after(rows, [:walk]), :ahead) == [:stubble, :puddle]
  drained = team_after(rows, [:lower, :walk])
  expect sights(drained, :ahead) == [:stubble, :puddle]
  expect sights(rained_on(drained), :ahead) == [:stubble]
}

// A plain model of the rules, on coordinates, that shares no code with the ox or the field.
data Model {
  x: Int,
  y: Int,
  dx: Int = 1,
  dy: Int = 0,
  is_down: Bool = false,
  squares: List<Square>,
}

fn Model.is_hedge(self, x: Int, y: Int) -> Bool { @squares[y * 16 + x].ground == :hedge }

fn Model.pace(edit self, sign: Int) {
  (@x, @y) = (@x + sign * @dx, @y + sign * @dy)
  here = @y * 16 + @x
  if @squares[here].ground == :furrow { @squares[here].tramplings += 1 }
  if sign < 0 or not @is_down or @squares[here].ground == :grass { return }
  @squares[here].ground = :furrow
  if @squares[here].depth == 0 { return }
  @squares[here].depth -= 1
  @squares[(@y + @dx) * 16 + @x - @dy].depth += 1
}

fn Model.turn(edit self, dx: Int, dy: Int) {
  if @is_hedge(@x + @dx, @y + @dy) or @is_hedge(@x + @dx + dx, @y + @dy + dy) { return }
  @pace(1)
  (@dx, @dy) = (dx, dy)
  @pace(1)
}

fn Model.obey(edit self, order: Order) {
  (dx, dy) = (@dx, @dy)
  match order {
    :walk => if not @is_hedge(@x + dx, @y + dy) { @pace(1) }
    :back => if not @is_hedge(@x - dx, @y - dy) { @pace(-1) }
    :right => @turn(-dy, dx)
    :left => @turn(dy, -dx)
    :lower => @is_down = true
    :lift => @is_down = false
  }
}

fn facts(squares: [Square]) -> List<(Ground, Int, Int)> {
  squares.map(it => (it.ground, Int(it.depth), Int(it.tramplings)))
}

test "any run of orders leaves the field as a plain model does" (orders: List<Order>) {
  plot = plot_of([".4410", "4>024", "14#4.", "4414"])
  var team = Team(plot.field, Ox { spot: plot.gate, is_plowing: true })
  var model = Model { x: 2, y: 2, is_down: true, squares: plot.field.squares }
  for order in orders {
    before = model
    model.obey(order)
    expect team.obey(order) == (model != before or order is :lower | :lift)
    expect (team.ox.heading.eastward, team.ox.heading.southward) == (model.dx, model.dy)
    expect team.ox.is_plowing == model.is_down
    expect team.ox.spot == spot(model.x, model.y)
    expect facts(team.field.squares) == facts(model.squares)
  }
}
