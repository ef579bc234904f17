import test_tabs { BrowserTab, css, open_tab }

with test_tabs

fn small_map(number: Int) -> Text { "[role=tab]:nth-child({number})" }

fn count_in_small_maps(tab: BrowserTab, part: Str) -> List<Int> {
  [1, 2, 3].map(number => tab.count(css("{small_map(number)} {part}")))
}

// The squares that a map's pools are drawn from, as (column, row), in the order that they're read.
fn puddles(tab: BrowserTab, map: Str) -> List<(Int, Int)> {
  path = tab.attribute(css("{map} .pool"), "d") else ""
  var squares = List<(Int, Int)>()
  for piece in path.replace("v", "h").split('M') {
    (x, some(y)) = piece.cut('h').0.cut(' ') else continue
    square = ((x.to_int() else panic("no x")) / 40, (y.to_int() else panic("no y")) / 40)
    if not squares.has(square) { squares.push(square) }
  }

  squares
}

// Broad Acre's strips all begin in column 2.
fn strip(row: Int, length: Size) -> List<(Int, Int)> { List.filled_by(length, i => (i + 2, row)) }

test "the harvest map shows the puddles that the routine made, but not while he's plowing" {
  // He plows rows 1, 3, 5 and 7. After three years they're below the headland, and only the first
  // drains to the hedge. In Stair Field he never gets past that one.
  tab = open_tab("/")
  tab.click("Farm 4: Broad Acre")
  tab.click("Harvest of year 2")
  expect puddles(tab, ".big-map") == []
  tab.click("Harvest of year 3")
  expect puddles(tab, ".big-map") == strip(3, 10) + strip(5, 10)
  expect puddles(tab, small_map(2)) == strip(3, 5) + strip(7, 9)
  expect puddles(tab, small_map(3)) == []
  tab.click("Step")
  expect tab.is_visible("Year 4 of 4") and tab.count(css(".big-map .pool")) == 0
}

test "each small map shows its own field, whichever is on the large map" {
  tab = open_tab("/")
  tab.click(css(".field-name", text: each("Home Piece", "The Pightle", "Long Tongue")))
  expect count_in_small_maps(tab, ".stubble") == [18, 10, 22]
  tab.click("Harvest")
  expect count_in_small_maps(tab, ".furrow") == [9, 6, 10]
  expect count_in_small_maps(tab, ".missed") == [9, 4, 12]
  expect [1, 2, 3].map(number => tab.attribute(css("{small_map(number)} .ox"), "transform") else "")
    == [
      "translate(400.0 80.0) rotate(0)",
      "translate(280.0 80.0) rotate(0)",
      "translate(520.0 80.0) rotate(0)",
    ]
}
