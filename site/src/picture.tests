import test_tabs { BrowserTab, css, open_tab }
import ./drawing { Draft, Drawing }
import ./farms
import ./helpers { borrow, crops_in, give_orders, is_ox_at, link_to, open_on, plot_of, puddled_in }
import ./sketch { Sketch }

with test_tabs

fn small_map(number: Int) -> Text { "[role=tab]:nth-child({number})" }

fn count_in_small_maps(tab: BrowserTab, part: Str) -> List<Int> {
  [1, 2, 3].map(number => tab.count(css("{small_map(number)} {part}")))
}

// The squares that a map's pools are drawn from, as (column, row), in the order that they're read.
fn puddles(tab: BrowserTab, map: Str) -> List<(Int, Int)> {
  if tab.count(css("{map} .pool")) == 0 { return [] }
  path = tab.attribute(css("{map} .pool"), "d") else ""
  var squares = List<(Int, Int)>()
  for piece in path.replace("v", "h").split('M') {
    (x, some(y)) = piece.cut('h').0.cut(' ') else continue
    square = ((x.to_int() else panic("no x")) / 40, (y.to_int() else panic("no y")) / 40)
    if not squares.has(square) { squares.push(square) }
  }

  squares
}

// Broad Acre's strips all begin in column 2.
fn strip(row: Int, length: Size) -> List<(Int, Int)> { List.filled_by(length, i => (i + 2, row)) }

test "the harvest map shows the puddles that the routine made, but not while he's plowing" {
  // He plows rows 1, 3, 5 and 7. After three years they're below the headland, and only the first
  // drains to the hedge. In Stair Field he never gets past that one.
  tab = open_tab("/")
  tab.click("Farm 4: Broad Acre")
  tab.click("Harvest of year 2")
  expect puddles(tab, ".big-map") == []
  tab.click("Harvest of year 3")
  expect puddles(tab, ".big-map") == strip(3, 10) + strip(5, 10)
  expect puddles(tab, small_map(2)) == strip(3, 5) + strip(7, 9)
  expect puddles(tab, small_map(3)) == []
  tab.click("Step")
  expect tab.is_visible("Year 4 of 4") and tab.count(css(".big-map .pool")) == 0
}

test "a puddle on grass is drawn, but the ledger counts only those on the crop" {
  // In The Crook, the plow throws soil onto the mouth of a lane of grass, and dams it.
  tab = open_tab("/")
  tab.click("Farm 3: The Crooked Mile")
  borrow(tab)
  tab.click("Harvest")
  expect puddles(tab, small_map(2)) == [(7, 3), (7, 4)]
  expect puddled_in(tab) == ["0", "0", "0"]
}

test "each small map shows its own field, whichever is on the large map" {
  tab = open_tab("/")
  tab.click(css(".field-name", text: each("Home Piece", "The Pightle", "Long Tongue")))
  expect count_in_small_maps(tab, ".stubble") == [18, 10, 22]
  tab.click("Harvest")
  expect count_in_small_maps(tab, ".furrow") == [9, 6, 10]
  expect count_in_small_maps(tab, ".missed") == [9, 4, 12]
  expect [1, 2, 3].map(number => tab.attribute(css("{small_map(number)} .ox"), "transform") else "")
    == [
      "translate(400.0 80.0) rotate(0)",
      "translate(280.0 80.0) rotate(0)",
      "translate(520.0 80.0) rotate(0)",
    ]
}

fn drawn(tab: BrowserTab, part: Str, name: Str) -> Text {
  tab.attribute(css(".big-map {part}"), name) else panic("{part} has no {name}")
}

fn tile(column: Int, row: Int) -> Text { ".tile[transform='translate({column * 40} {row * 40})']" }

test "a ridge is lighter than a hollow, and casts its shadow into it" {
  // After three years, rows 1 and 3 are furrows 1 deep, and rows 2 and 4 are 10 and 4 deep.
  tab = open_tab("/")
  tab.click("Farm 4: Broad Acre")
  tab.click("Harvest of year 1")
  expect drawn(tab, "{tile(5, 3)} .soil", "fill") == "hsl(24 38% 31%)"
  tab.click("Harvest of year 3")
  expect drawn(tab, "{tile(5, 3)} .soil", "fill") == "hsl(24 38% 23%)"
  expect drawn(tab, "{tile(5, 2)} .soil", "fill") == "hsl(40 40% 82%)"
  expect drawn(tab, "{tile(5, 4)} .soil", "fill") == "hsl(40 40% 64%)"
  expect [2, 3].map(row => tab.count(css(".big-map {tile(5, row)} .shadow"))) == [0, 1]
}

test "nothing is shown as grown or missed until he has finished" {
  tab = open_tab("/")
  tab.type("Time of year", "620")
  expect tab.count(css(".big-map .furrow")) == 5
    and tab.count(css(".fields :is(.ear, .missed)")) == 0
}

test "a check marks the square that it looks at, and shows its answer" {
  // He's at the gate of Great Flat, in column 1 of row 1.
  tab = open_tab("/?farm=broad-acre&orders=if.hedge.left+end+if.grass.ahead_right+end")
  tab.click("Step")
  expect drawn(tab, ".glance.yes", "transform") == "translate(40 0)"
  tab.click("Step")
  expect drawn(tab, ".glance:not(.yes)", "transform") == "translate(80 80)"
}

test "the trail and the ox show where the plow is down, and the clod flies to his right" {
  tab = open_tab("/?farm=broad-acre&orders=walk+lower+walk")
  expect drawn(tab, ".walked", "d") == "M40 40Q80 40 80 40"
  expect drawn(tab, ".plowed", "d") == "M80 40Q120 40 120 40"
  expect tab.count(css(".big-map .ox.plowing")) == 0

  // He's going east, so his right is down the page. The clod is halfway there.
  tab.type("Time of year", "270")
  expect tab.count(css(".big-map .ox.plowing")) == 1
  expect drawn(tab, "g:has(> .clod)", "transform") == "translate(120 40) rotate(0)"
  expect drawn(tab, ".clod", "cy").to_float()?.round() == 20.0
}

test "the key to the harvest map shows each picture beside its name" {
  tab = open_tab("/")
  tab.click("Harvest")
  expect tab.texts(css(".map-key li:has(.missed)")) == ["Missed"]
  expect tab.texts(css(".map-key li:has(.pool)")) == ["Puddled"]
  expect tab.texts(css(".map-key li:has(.hoofprints)")) == ["Trampled"]
  expect [1, 2, 3, 4, 5].map(at => tab.count(css(".map-key li:nth-child({at}) .ear")))
    == [4, 0, 2, 2, 3]
}

fn remark(tab: BrowserTab) -> Text { tab.texts(css(".commentary > span")).join("") }

test "with a puddle test, the maps keep their puddles while he works" {
  orders = "if.puddle.right walk end if.puddle.left walk end if.puddle.ahead_right walk end "
    + "if.puddle.right if.stubble.right walk end end"
  tab = open_tab(link_to("old-ridges", orders))
  for said in [
    "Line 1: “puddle on the right” is false.",
    "Line 4: “puddle on the left” is false.",
    "Line 7: “puddle ahead right” is true.",
    "Line 8: Walk.",
    "Line 10: “puddle on the right” is true.",
    "Line 11: “stubble on the right” is true.",
    "Line 12: Walk.",
  ] {
    tab.click("Step")
    expect remark(tab) == said and puddles(tab, ".big-map") == strip(2, 12) + strip(3, 12)
    expect [1, 2, 3].map(number => puddles(tab, small_map(number)).size) == [24, 30, 36]
  }

  expect drawn(tab, ".ox", "transform") == "translate(120.0 40.0) rotate(0)"

  for label in ["Clear the routine", "Add Walk", "Step"] { tab.click(label) }
  expect remark(tab) == "Line 1: Walk." and tab.count(css(".fields .pool")) == 0
}

test "at every step, a puddle test's answer is what the map shows on that square" {
  set_time_limit(2m)

  // He looks at the same square before and after he plows it, and it's a puddle from year 2.
  orders = "walk right if.puddle.ahead end lower walk back if.puddle.ahead end if.puddle.left end"
  tab = open_tab(link_to("broad-acre", orders))
  var answers = List<Bool>()
  while not tab.is_disabled("Step") {
    tab.click("Step")
    if not remark(tab).contains("“puddle") { continue }
    wet = puddles(tab, ".big-map").map(((column, row)) => "translate({column * 40} {row * 40})")
    answers.push(remark(tab).ends_with("is true."))
    expect answers.last() == wet.has(drawn(tab, ".glance.untinted", "transform"))
  }

  expect answers.chunks(3).map(year => year.map(it => "{Int(it)}").join(""))
    == ["000", "110", "110", "110"]
}

// Steps from one harvest to the next, and gives the answers to his puddle tests. All the while, the
// large map and the first small one have to show just these squares wet.
fn step_through_year(tab: BrowserTab, wet: [(Int, Int)]) -> List<Bool> {
  var answers = List<Bool>()
  loop {
    tab.click("Step")
    if tab.has_text(css(".commentary > strong"), "Harvest") { return answers }
    expect puddles(tab, ".big-map") == wet and puddles(tab, small_map(1)) == wet
    if remark(tab).contains("puddle") { answers.push(remark(tab).ends_with("is true.")) }
  }
}

test "a puddle that he drains from eight squares away is still there until the harvest" {
  set_time_limit(2m)

  // The first square of cropland is all that holds the water on the grass.
  var draft = Draft.of(farms.all[0], "Trough")
  draft.land[0] = Sketch.of(plot_of([".999999999999.", ">3..........9.", ".999999999999."]))
  tab = open_on([Drawing.of(draft)])
  (first_pace, is_drained) = each(("walk", false), ("lower walk lift", true))
  give_orders(tab, "{first_pace} {"walk ".repeat(8)} if.puddle.ahead walk end")

  trough = List.filled_by(10, i => (i + 3, 2))
  expect step_through_year(tab, trough) == [true] and is_ox_at(tab, ".big-map", 12, 3)
  left: List<(Int, Int)> = if is_drained { [] } else { trough }
  expect puddles(tab, ".big-map") == left
  expect step_through_year(tab, left) == [not is_drained]
  expect is_ox_at(tab, ".big-map", if is_drained { 11 } else { 12 }, 3)
}

test "he plows along a puddle that his own soil is filling" {
  set_time_limit(2m)
  tab = open_tab(link_to("old-ridges", "lower walk until.no.puddle.right walk end"))
  _ = step_through_year(tab, strip(2, 12) + strip(3, 12))
  expect crops_in(tab) == ["25%", "10%", "15%"]
  expect puddled_in(tab) == ["12", "24", "25"]

  _ = step_through_year(tab, strip(3, 12))
  expect crops_in(tab) == ["2%", "1%", "1%"]
  tab.click("Harvest")
  expect crops_in(tab) == ["2%", "1%", "1%"]
}

test "he finds a puddle that he has made only the next year" {
  set_time_limit(2m)
  tab = open_tab(link_to("broad-acre", "walk right lower walk back if.puddle.ahead back end"))
  for year in 1..=4 {
    wet: List<(Int, Int)> = if year == 1 { [] } else { [(3, 3)] }
    expect step_through_year(tab, wet) == [year > 1]
    expect is_ox_at(tab, ".big-map", 4, if year == 1 { 3 } else { 2 }, facing: :south)
    expect puddles(tab, ".big-map") == [(3, 3)]
    expect tab.has_text(css(".soil-total"), "264 units of soil")
  }
}
