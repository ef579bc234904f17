import json
import test_tabs { BrowserTab, css, open_tab }
import ./helpers {
  both_strips, bring_back, cards_in, copy_of, crops_in, drawn_id, every_strip, go_to_mine, heading,
  ledger_in, make_farm, marks_in, open_marked_farm, open_on, redraw_square, ribbons_in,
  set_marks_with,
}

with test_tabs

fn retype(tab: BrowserTab, box: Str, text: Str, button: Str) {
  tab.click("Redraw")
  tab.type(box, text)
  tab.click(button)
}

test "different land takes back the ribbons, and the marks follow it" {
  set_time_limit(2m)
  tab = open_marked_farm()
  plowman = cards_in(tab)
  redraw_square(tab, "First field", "Cropland 0 deep", (6, 3))
  expect ribbons_in(tab) == 0 and cards_in(tab) == plowman and marks_in(tab) == "84%, 94%, 7 cards"
  tab.click("Harvest")
  expect ledger_in(tab)[0] == "First field | 94% | 68 of 72 | 0 | 1 | 1 | 0"
  expect tab.has_text(css(".soil-total"), "170 units of soil") and ribbons_in(tab) == 3

  redraw_square(tab, "First field", "Hedge", (6, 3))
  tab.click("Harvest")
  expect tab.is_visible("No marks yet.") and not tab.is_visible("Ask the old plowman")
  expect crops_in(tab)[0] == "17%" and tab.count(css(".verdict.paid")) == 0

  redraw_square(tab, "First field", "Cropland 6 deep", (6, 3))
  expect marks_in(tab) == "90%, 100%, 7 cards" and ribbons_in(tab) == 0
}

test "a new name or Cancel costs nothing, and different years cost only the ribbons" {
  tab = open_on([copy_of(7)])
  for label in ["Add Walk", "Clear the routine"] { tab.click(label) }
  set_marks_with(tab, every_strip)
  expect crops_in(tab) == ["94%", "83%", "86%"]
  retype(tab, "Name", "Gore Hill", "Done")
  retype(tab, "Years", "1", "Cancel")
  expect heading(tab) == "Gore Hill5 years"
  expect marks_in(tab) == "73%, 83%, 12 cards" and ribbons_in(tab) == 3

  retype(tab, "Years", "1", "Done")
  expect tab.is_visible("The plan")
  tab.reload()
  expect marks_in(tab) == "84%, 94%, 12 cards" and ribbons_in(tab) == 0
  tab.click(bring_back)
  expect cards_in(tab) == "Walk"
}

test "after a redrawing, Undo brings back the routine and leaves the years" {
  tab = open_tab("/")
  make_farm(tab, "My farm")
  for card in ["Lower plow", "Until", "Walk"] { tab.click("Add {card}") }
  tab.click(css(".title", text: "End"))
  for card in ["Turn right", "Turn right", "Until", "Walk"] { tab.click("Add {card}") }
  for label in ["Harvest", "Set the marks", "Clear the routine"] { tab.click(label) }
  retype(tab, "Years", "3", "Done")
  expect marks_in(tab) == "65%, 75%, 7 cards" and ribbons_in(tab) == 0
  expect cards_in(tab) == "" and not tab.is_visible(bring_back)

  tab.click("Undo")
  expect cards_in(tab) == "Lower plow, Until, Walk, End, Turn right, Turn right, Until, Walk, End"
  expect heading(tab) == "My farm3 years"
  tab.click("Harvest")
  expect crops_in(tab) == ["75%", "75%", "75%"] and ribbons_in(tab) == 3
}

test "while the plowman's cards can't be borrowed, Clear keeps them as the spare" {
  tab = open_marked_farm()
  retype(tab, "Years", "8", "Done")
  tab.click("Clear the routine")
  tab.reload()
  tab.click(bring_back)
  expect tab.is_visible("No marks yet.") and tab.is_visible("7 cards")
}

test "a renaming keeps the years, marks and ribbons that another tab saved meanwhile" {
  tab = open_on([copy_of(1)])
  tab.click("Redraw")
  other = open_tab("/")
  go_to_mine(other, "My farm")
  retype(other, "Years", "1", "Done")
  set_marks_with(other, both_strips)
  tab.type("Name", "North")
  tab.click("Done")
  for either in [tab, other] {
    expect heading(either) == "North1 year" and ribbons_in(either) == 3
  }
}

test "no ribbon is won on land that another tab has redrawn" {
  tab = open_marked_farm()
  retype(tab, "Years", "1", "Done")
  tab.click("Step")
  tab.store(:local, drawn_id(0), json.encode(copy_of(4)), is_heard: each(true, false))
  tab.click("Harvest")
  expect tab.stored(:local, "ox.ribbons") == `{"by_farm":{}}`
}
