import json
import random
import test_tabs { BrowserTab, open_tab }
import ./farms
import ./helpers {
  bring_back, cards_in, change_somehow, go_to_numbered, one_of, routine_of, saved_in, titles_of,
}
import ./routine { Routine }

with test_tabs

test "Undo and Redo reach every routine that a farm has had, whatever was done on other farms" {
  set_time_limit(2m)
  var dice = random.new(each(0..4))
  (tab, other) = (open_tab("/"), open_tab("/"))
  go_to_numbered(other, 2)

  // This tab works on the first two farms, and the other on the third.
  var versions = List.filled(2, List<Text>())
  for _ in 0..12 {
    number = dice.below(2)
    go_to_numbered(tab, number)
    before = cards_in(tab)
    change_somehow(tab, edit dice)
    if cards_in(tab) != before { versions[number].push(before) }
    if dice.below(3) == 0 { change_somehow(other, edit dice) }
  }

  for number in 0..2 {
    go_to_numbered(tab, number)
    last = cards_in(tab)
    for earlier in versions[number].reversed() {
      tab.press("ctrl+z")
      expect cards_in(tab) == earlier
    }

    expect tab.is_disabled("Undo")
    versions[number].push(last)
  }

  for number in 0..2 {
    go_to_numbered(tab, number)
    for later in versions[number][1..] {
      tab.press("ctrl+shift+z")
      expect cards_in(tab) == later
    }

    expect tab.is_disabled("Redo")
  }
}

test "neither Undo nor Redo erases what another tab did to a farm while this one was away" {
  (tab, other) = (open_tab("/"), open_tab("/"))
  for label in ["Add Back up", "Add Walk", "Undo"] { tab.click(label) }
  go_to_numbered(tab, 1)
  other.click("Add Lift plow")
  go_to_numbered(tab, 0)
  expect tab.is_disabled("Undo") and tab.is_disabled("Redo")

  tab.click("Clear the routine")
  for _ in 0..3 { tab.press("ctrl+z") }
  expect cards_in(tab) == "Lower plow, Until, Walk, End, Back up, Lift plow"
}

// On farm 7, which starts with no cards, the routine is Walk and the spare is Lower plow, Back up.
fn open_with_a_spare() -> BrowserTab {
  tab = open_tab("/")
  go_to_numbered(tab, 6)
  for label in ["Add Lower plow", "Add Back up", "Clear the routine", "Add Walk"] {
    tab.click(label)
  }

  tab
}

test "Undo puts back the spare that was brought back, and Redo takes it again" {
  (is_redone, routine_cards, spare_cards) =
    each((false, "Walk", "Lower plow, Back up"), (true, "Lower plow, Back up", "Walk"))
  tab = open_with_a_spare()
  for label in [bring_back, "Undo"] { tab.click(label) }
  expect cards_in(tab) == "Walk" and tab.is_visible(bring_back)

  if is_redone { tab.click("Redo") }
  tab.reload()
  expect cards_in(tab) == routine_cards
  tab.click(bring_back)
  expect cards_in(tab) == spare_cards
}

test "Undo puts back the spare that Clear replaced" {
  tab = open_with_a_spare()
  for label in ["Clear the routine", "Undo", "Undo"] { tab.click(label) }
  tab.reload()
  expect cards_in(tab) == ""
  tab.click(bring_back)
  expect cards_in(tab) == "Lower plow, Back up"
}

// Farm 7's routine and spare, as a reload would find them.
fn stored_pair(tab: BrowserTab) -> (Routine, Routine?) {
  (stored, gores) = (saved_in(tab), farms.all[6])
  (stored.routine_for(gores), stored.spares.get(gores.id))
}

// As another tab might, which leaves the routine as it was.
fn store_spare(tab: BrowserTab, orders: Str, is_heard: Bool) {
  var stored = saved_in(tab)
  stored.spares[farms.all[6].id] = routine_of(orders)
  tab.store(:local, "ox.routines", json.encode(stored), is_heard: is_heard)
}

// Presses Undo or Redo, which has to save the pair that's on top of `from`, or else change nothing.
fn expect_step(
  tab: BrowserTab,
  keys: Str,
  edit from: List<(Routine, Routine?)>,
  edit to: List<(Routine, Routine?)>,
) {
  var expected = stored_pair(tab)
  if from.pop() is some(pair) {
    to.push(expected)
    expected = pair
  }

  tab.press(keys)
  expect stored_pair(tab) == expected and cards_in(tab) == titles_of(expected.0)
}

type Happening = undo | redo | save_elsewhere | bring_back | change

const happenings: List<Happening> = [
  :undo, :undo, :redo, :save_elsewhere, :bring_back, :bring_back, :change, :change, :change,
  :change,
]

test "Undo and Redo save each routine and spare that there was, but never over another tab's" {
  set_time_limit(2m)
  var dice = random.new(each(0..6))
  tab = open_tab("/")
  go_to_numbered(tab, 6)
  var done = List<(Routine, Routine?)>(), undone = List<(Routine, Routine?)>()
  for turn in 1..=24 {
    before = stored_pair(tab)
    match one_of(happenings, edit dice) {
      :undo => expect_step(tab, "ctrl+z", edit done, edit undone)
      :redo => expect_step(tab, "ctrl+shift+z", edit undone, edit done)
      :save_elsewhere => {
        store_spare(tab, "lift ".repeat(turn), dice.below(2) == 0)
        (done, undone) = ([], [])
      }
      own_edit => {
        if own_edit == :bring_back and tab.is_visible(bring_back) {
          tab.click(bring_back)
        } else {
          change_somehow(tab, edit dice)
        }

        if stored_pair(tab) != before { (done, undone) = (done + [before], []) }
      }
    }
  }

  for _ in 0..=done.size { expect_step(tab, "ctrl+z", edit done, edit undone) }
  for _ in 0..=undone.size { expect_step(tab, "ctrl+shift+z", edit undone, edit done) }
}

test "a spare that another tab has saved ends Undo and Redo, though the routine is as it was" {
  (tab, other) = (open_tab("/"), open_tab("/"))
  for label in ["Add Back up", "Clear the routine", "Add Walk", "Undo"] { tab.click(label) }
  for label in ["Add Lift plow", "Clear the routine"] { other.click(label) }
  expect cards_in(tab) == "" and tab.is_disabled("Undo") and tab.is_disabled("Redo")
}

test "a tab that hasn't heard of another's spare doesn't erase it, even after an edit of its own" {
  tab = open_with_a_spare()
  for label in ["Clear the routine", "Add Walk", "Undo"] { tab.click(label) }
  store_spare(tab, "lift", false)
  for label in each(["Undo"], ["Redo"], ["Add If", "Undo"]) { tab.click(label) }
  expect cards_in(tab) == "" and tab.is_disabled("Undo")
  tab.reload()
  tab.click(bring_back)
  expect cards_in(tab) == "Lift plow"
}

test "while storage is full, Undo still gives back the routine and the spare" {
  tab = open_with_a_spare()
  tab.set_storage_full(true)
  for label in [bring_back, "Add Walk", "Undo", "Undo"] { tab.click(label) }
  expect cards_in(tab) == "Walk"
  tab.click(bring_back)
  expect cards_in(tab) == "Lower plow, Back up"
}
