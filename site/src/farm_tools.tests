import test_tabs { css, open_tab }
import ./helpers {
  cards_in, give_orders, make_farm, marks_in, open_marked_farm, orders_a, ribbons_in,
  set_marks_with,
}

with test_tabs

test "Set the marks needs 50% from every field, and then wins all three ribbons" {
  tab = open_tab("/")
  make_farm(tab, "My farm")
  set_marks_with(tab, "lower until.grass.ahead walk end")
  expect tab.is_visible("Every field has to give 50% first.") and tab.is_visible("No marks yet.")

  give_orders(tab, orders_a)
  tab.click("Harvest of year 1")
  expect not tab.is_visible("Set the marks")
  tab.click("Harvest")
  expect tab.texts(css(".field-crop")) == ["100%", "100%", "100%"]
  expect tab.texts(css(".verdict strong")) == ["The harvest is in."]
  expect tab.stored(:local, "ox.ribbons") is none

  tab.click("Set the marks")
  expect marks_in(tab) == "90%, 100%, 7 cards" and ribbons_in(tab) == 3
  expect tab.texts(css(".verdict strong")) == ["All three ribbons!"]
  expect not tab.is_visible("No marks yet.") and not tab.is_visible("Next farm")

  for label in ["Farm 1: There and Back", "Harvest"] { tab.click(label) }
  expect cards_in(tab) == "Lower plow, Until, Walk, End" and ribbons_in(tab) == 0
  expect not tab.is_visible("Set the marks")
}

test "the marks can be set again, and a refusal keeps the old ones" {
  tab = open_marked_farm()
  set_marks_with(tab, "walk")
  expect marks_in(tab) == "90%, 100%, 7 cards"
  set_marks_with(tab, "{orders_a} lift")
  tab.reload()
  expect marks_in(tab) == "90%, 100%, 8 cards" and ribbons_in(tab) == 3
}

test "a drawn farm's hint has no saying, and lends the routine that set the marks" {
  tab = open_marked_farm()
  plowman = cards_in(tab)
  for label in ["Clear the routine", "Ask the old plowman"] { tab.click(label) }
  expect tab.has_text(css("dialog"), "He can lend you a routine that wins all three ribbons.")
  expect tab.count(css(".saying")) == 0
  tab.click("Borrow his routine")
  expect cards_in(tab) == plowman
}
