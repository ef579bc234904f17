import json
import test_tabs { BrowserTab, css, open_tab }
import ./drawing { Draft, Drawing }
import ./helpers {
  borrow, both_strips, cards_in, copy_of, crops_in, drag_paint, drawn_id, give_orders, go_to_mine,
  link_from, link_to_dip, make_farm, marks_in, open_marked_farm, open_on, plot_of, redraw_square,
  ribbons_in, routine_of, set_marks_with, starting_cards, strip_and_a_bit, verdict_in,
}
import ./sketch { Sketch }

with test_tabs

const question = "Replace the marks?"
const replace_them = "Replace them"
const old_marks = "90%, 100%, 7 cards"
const new_marks = "58%, 68%, 9 cards"

fn is_asking(tab: BrowserTab) -> Bool { tab.is_visible(question) }

test "Set the marks needs 50% from every field, and then wins all three ribbons" {
  tab = open_tab("/")
  make_farm(tab, "My farm")
  set_marks_with(tab, "lower until.grass.ahead walk end")
  expect tab.is_visible("Every field has to give 50% first.") and tab.is_visible("No marks yet.")

  give_orders(tab, both_strips)
  tab.click("Harvest of year 1")
  expect not tab.is_visible("Set the marks")
  tab.click("Harvest")
  expect crops_in(tab) == ["100%", "100%", "100%"]
  expect tab.texts(css(".verdict strong")) == ["The harvest is in."]
  expect tab.stored(:local, "ox.ribbons") is none

  tab.click("Set the marks")
  expect marks_in(tab) == "90%, 100%, 7 cards" and ribbons_in(tab) == 3
  expect tab.texts(css(".verdict strong")) == ["All three ribbons!"]
  expect not tab.is_visible("No marks yet.") and not tab.is_visible("Next farm")

  for label in ["Farm 1: There and Back", "Harvest"] { tab.click(label) }
  expect cards_in(tab) == starting_cards and ribbons_in(tab) == 0
  expect not tab.is_visible("Set the marks")
}

test "the marks can be set again, and a refusal keeps the old ones" {
  tab = open_marked_farm()
  set_marks_with(tab, "walk")
  expect marks_in(tab) == "90%, 100%, 7 cards"
  set_marks_with(tab, "{both_strips} lift")
  tab.click(replace_them)
  tab.reload()
  expect marks_in(tab) == "90%, 100%, 8 cards" and ribbons_in(tab) == 3
}

test "a copy of a friend's farm gets marks of its own, once there's room to save them" {
  tab = open_tab(link_to_dip())
  make_farm(tab, "Copy")
  expect tab.is_visible("No marks yet.")
  give_orders(tab, "lower walk walk")
  tab.click("Harvest")
  expect verdict_in(tab) == "The harvest is in. The poorest field gave 100%."

  tab.set_storage_full(true)
  tab.click("Set the marks")
  expect tab.is_visible("This browser couldn’t save the farm.") and tab.is_visible("No marks yet.")

  tab.set_storage_full(false)
  tab.click("Set the marks")
  expect not is_asking(tab) and marks_in(tab) == "90%, 100%, 3 cards" and ribbons_in(tab) == 3
  go_to_mine(tab, "Dip")
  expect marks_in(tab) == "40%, 50%, 2 cards" and ribbons_in(tab) == 0
}

test "a drawn farm's hint has no saying, and lends the routine that set the marks" {
  tab = open_marked_farm()
  plowman = cards_in(tab)
  for label in ["Clear the routine", "Ask the old plowman"] { tab.click(label) }
  expect tab.has_text(css("dialog"), "He can lend you a routine that wins all three ribbons.")
  expect tab.count(css(".saying")) == 0
  tab.click("Borrow his routine")
  expect cards_in(tab) == plowman
}

test "he finds a puddle on drawn grass, and a routine that looks for one can set the marks" {
  set_time_limit(2m)
  tab = open_on([copy_of(1)])
  tab.click("Redraw")
  for column in [3, 11] { drag_paint(tab, "Cropland 6 deep", [(column, 4)]) }
  tab.click("Done")
  give_orders(tab, "until.puddle.right walk end if.grass.right walk end")
  tab.click("Harvest")
  expect tab.attribute(css(".big-map .ox"), "transform") == "translate(160.0 80.0) rotate(0)"

  set_marks_with(tab, "if.no.puddle.ahead_right {both_strips} end")
  expect crops_in(tab) == ["90%", "100%", "100%"]
  expect marks_in(tab) == "80%, 90%, 8 cards"
  friend = open_tab(link_from(tab, "Share this farm"), browser: "friend")
  expect marks_in(friend) == "80%, 90%, 8 cards"

  redraw_square(tab, "Third field", "Cropland 0 deep", (5, 4))
  tab.click("Harvest")
  expect crops_in(tab) == ["90%", "100%", "0%"] and tab.is_visible("No marks yet.")

  redraw_square(tab, "Third field", "Grass", (5, 4))
  expect marks_in(tab) == "80%, 90%, 8 cards" and ribbons_in(tab) == 0
  tab.click("Harvest")
  expect ribbons_in(tab) == 3
}

test "a saved farm's marks go by the year's rain, and its ribbons stay even if it has none" {
  // This plowman digs a hollow, and plows the rest only if he then finds a puddle there.
  plowman = "lower walk lift back if.puddle.ahead walk lower repeat walk end end"
  sketch = Sketch.of(plot_of(["........", ">2999999", "........"]))
  (years, marks) = each((1, ""), (2, "75%, 85%, 9 cards"))
  drawing = Drawing.of(Draft { name: "Dip", years, land: [sketch, sketch, sketch] })
  tab = open_on([drawing])
  saved = json.encode(drawing).replace(`"plowman":""`, "\"plowman\":\"{plowman}\"")
  tab.store(:local, drawn_id(0), saved)
  tab.store(:local, "ox.ribbons", "\{\"by_farm\":\{\"{drawn_id(0)}\":3\}\}")
  tab.reload()
  tab.click("Harvest")
  expect marks_in(tab) == marks
  tab.click("My farms")
  expect tab.count(css(".farm-list .won")) == 3
}

test "Set the marks asks before it replaces a friend's, and only a yes changes them" {
  set_time_limit(2m)
  tab = open_marked_farm()
  tab.click("Set the marks")
  expect not is_asking(tab) and marks_in(tab) == old_marks

  friend = open_tab(link_from(tab, "Share this farm"), browser: "friend")
  set_marks_with(friend, strip_and_a_bit)
  expect marks_in(friend) == old_marks and is_asking(friend)
  expect friend.texts(css("dialog p")) == [
    "The plowman’s routine will be replaced by yours. "
      + "The marks are now 90% for the rent, 100% for the prize and 7 cards. "
      + "They will be 58% for the rent, 68% for the prize and 9 cards.",
  ]

  if each(true, false) { friend.click("Cancel") } else { friend.press("escape") }
  expect crops_in(friend) == ["77%", "100%", "68%"]
  friend.reload()
  expect marks_in(friend) == old_marks and ribbons_in(friend) == 0
  borrow(friend)
  expect cards_in(friend) == cards_in(tab)

  set_marks_with(friend, strip_and_a_bit)
  friend.click(replace_them)
  friend.reload()
  expect marks_in(friend) == new_marks and ribbons_in(friend) == 3

  set_marks_with(friend, "walk")
  expect friend.is_visible("Every field has to give 50% first.") and not is_asking(friend)
}

fn marked_copy(orders: Str, name: Str = "My farm", years: Int = 2) -> Text {
  drawing = Drawing.of(Draft { name, years, land: copy_of(1).land })
  json.encode(drawing.with_plowman(routine_of(orders)))
}

test "a yes sets no marks if another tab has made the question untrue" {
  set_time_limit(2m)
  tab = open_marked_farm()
  set_marks_with(tab, strip_and_a_bit)
  changed = "The farm has changed, so the marks weren’t set."
  cases: List<(Text?, Text)> = [
    (marked_copy("{both_strips} lift"), changed),
    (marked_copy(both_strips, years: 3), changed),
    (json.encode(copy_of(1)), changed),
    (marked_copy(both_strips, years: 4), "Every field has to give 50% first."),
    (none, "That farm is no longer there."),
  ]
  (saved, message) = cases[each(0..cases.size)]

  tab.store(:local, drawn_id(0), saved, is_heard: each(true, false))
  tab.click(replace_them)
  expect tab.is_visible(message) and tab.stored(:local, drawn_id(0)) == saved
}

test "a yes sets the marks that were shown, though another tab has changed the name and the cards" {
  tab = open_marked_farm()
  set_marks_with(tab, strip_and_a_bit)
  tab.store(:local, drawn_id(0), marked_copy(both_strips, name: "North"))
  give_orders(tab, "{both_strips} lift")
  tab.click(replace_them)
  expect marks_in(tab) == new_marks
  expect tab.stored(:local, drawn_id(0)) == marked_copy(strip_and_a_bit, name: "North")
}

test "a tab that hasn't heard of another's marks asks about them" {
  tab = open_on([copy_of(1)])
  give_orders(tab, strip_and_a_bit)
  tab.click("Harvest")
  tab.store(:local, drawn_id(0), marked_copy(both_strips), is_heard: false)
  tab.click("Set the marks")
  expect tab.has_text(css("dialog"), "now 90% for the rent, 100% for the prize and 7 cards")
  tab.click("Cancel")
  expect marks_in(tab) == old_marks
}

test "other cards are asked about even if their marks would be the same" {
  tab = open_marked_farm()
  set_marks_with(tab, both_strips.replace("until.grass", "until.no.stubble"))
  expect tab.has_text(css("dialog"), "will be 90% for the rent, 100% for the prize and 7 cards")
}

test "nothing is asked while the plowman's routine gives the farm no marks" {
  tab = open_on([copy_of(1)])
  saved = marked_copy(both_strips).replace(both_strips, "walk")
  tab.store(:local, drawn_id(0), saved)
  set_marks_with(tab, strip_and_a_bit)
  expect not is_asking(tab) and marks_in(tab) == new_marks
}
