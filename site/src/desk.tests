import json
import random
import test_tabs { BrowserTab, css, open_tab }
import ./farms
import ./helpers {
  borrow, bring_back, cards_in, go_to_numbered, link_to, routine_of, starting_cards,
}
import ./saves { Saved }
import ./words

with test_tabs

// A choice that's listed twice is twice as likely.
fn one_of<T: Copy>(choices: [T], edit dice: random.Rng) -> T { choices[dice.below(choices.size)] }

type Change = clear | borrow | add_if | add_walk

fn change_somehow(tab: BrowserTab, edit dice: random.Rng) {
  match one_of(Change.all, edit dice) {
    :clear if tab.is_enabled("Clear the routine") => tab.click("Clear the routine")
    :borrow => borrow(tab)
    :add_if => tab.click("Add If")
    :add_walk | :clear => tab.click("Add Walk")
  }
}

test "Undo and Redo reach every routine that a farm has had, whatever was done on other farms" {
  set_time_limit(2m)
  var dice = random.new(each(0..4))
  (tab, other) = (open_tab("/"), open_tab("/"))
  go_to_numbered(other, 2)

  // This tab works on the first two farms, and the other on the third.
  var versions = List.filled(2, List<Text>())
  for _ in 0..12 {
    number = dice.below(2)
    go_to_numbered(tab, number)
    before = cards_in(tab)
    change_somehow(tab, edit dice)
    if cards_in(tab) != before { versions[number].push(before) }
    if dice.below(3) == 0 { change_somehow(other, edit dice) }
  }

  for number in 0..2 {
    go_to_numbered(tab, number)
    last = cards_in(tab)
    for earlier in versions[number].reversed() {
      tab.press("ctrl+z")
      expect cards_in(tab) == earlier
    }

    expect tab.is_disabled("Undo")
    versions[number].push(last)
  }

  for number in 0..2 {
    go_to_numbered(tab, number)
    for later in versions[number][1..] {
      tab.press("ctrl+shift+z")
      expect cards_in(tab) == later
    }

    expect tab.is_disabled("Redo")
  }
}

test "neither Undo nor Redo erases what another tab did to a farm while this one was away" {
  (tab, other) = (open_tab("/"), open_tab("/"))
  for label in ["Add Back up", "Add Walk", "Undo"] { tab.click(label) }
  go_to_numbered(tab, 1)
  other.click("Add Lift plow")
  go_to_numbered(tab, 0)
  expect tab.is_disabled("Undo") and tab.is_disabled("Redo")

  tab.click("Clear the routine")
  for _ in 0..3 { tab.press("ctrl+z") }
  expect cards_in(tab) == "Lower plow, Until, Walk, End, Back up, Lift plow"
}

test "a routine that his replaced can be brought back after a reload, as one step of Undo" {
  tab = open_tab("/")
  tab.click("Add Back up")
  borrow(tab)
  tab.click("Clear the routine")
  tab.reload()
  expect cards_in(tab) == ""
  tab.click(bring_back)
  expect cards_in(tab) == "{starting_cards}, Back up" and not tab.is_visible(bring_back)
  tab.click("Undo")
  expect cards_in(tab) == "" and tab.is_visible(bring_back)

  go_to_numbered(tab, 1)
  expect not tab.is_visible(bring_back)
  borrow(tab)
  expect not tab.is_visible(bring_back)
}

test "a routine that a link replaced can be brought back, and the two then change places" {
  tab = open_tab("/")
  tab.click("Add Back up")
  tab.visit("/?farm=there-and-back&orders=lift+walk")
  tab.click("Use it")
  tab.reload()
  tab.click(bring_back)
  expect cards_in(tab) == "{starting_cards}, Back up"
  tab.click(bring_back)
  expect cards_in(tab) == "Lift plow, Walk"
}

// A farm's routine and its spare as the player knows them, by their cards.
data Remembered { routine: Text = starting_cards, spare: Text? = none }

// What one tab's Undo and Redo would bring back on one farm.
data Trail { done: List<Remembered> = [], undone: List<Remembered> = [] }

fn titles_of(cards: Routine) -> Text { cards.lines.map(it => words.card_title(it.card)).join(", ") }

fn follow_link(tab: BrowserTab, number: Size, orders: Str) {
  tab.visit(link_to(farms.all[number].id, orders))
  if tab.is_visible("Use it") { tab.click("Use it") }
}

type Act = clear | borrow | follow_link | bring_back | undo | redo | reload | add

const acts: List<Act> = [
  :clear, :borrow, :follow_link, :bring_back, :bring_back, :undo, :redo, :reload, :add, :add,
]

test "whatever is done, in either tab, the last routine of one's own to be replaced can come back" {
  set_time_limit(2m)
  var dice = random.new(each(0..6))
  tabs = [open_tab("/"), open_tab("/")]
  var remembered = [Remembered {}, Remembered {}]
  var trails = Map<(Int, Int), Trail>()
  for _ in 0..30 {
    (which, number) = (Int(dice.below(4) == 0), dice.below(2))
    tab = tabs[which]
    go_to_numbered(tab, number)
    edit known = remembered[number]
    edit trail = trails.get_or_insert((which, number), Trail {})
    (before, was_saved) = (copy known, saved_in(tab).holding_for(farms.all[number]))
    expect cards_in(tab) == known.routine
    has_other_spare = known.spare is some(spare) and spare != known.routine
    expect tab.is_visible(bring_back) == has_other_spare

    act = one_of(acts, edit dice)
    match act {
      :clear => if tab.is_enabled("Clear the routine") { tab.click("Clear the routine") }
      :borrow => borrow(tab)
      :follow_link => follow_link(
        tab,
        number,
        one_of(["lift walk", "lower until.grass.ahead walk end"], edit dice),
      )
      :bring_back => if has_other_spare {
        tab.click(bring_back)
        expect cards_in(tab) == known.spare
      }
      :undo => if tab.is_enabled("Undo") {
        tab.press("ctrl+z")
        known = trail.done.pop() else panic("nothing was done")
        trail.undone.push(before)
      }
      :redo => if tab.is_enabled("Redo") {
        tab.press("ctrl+shift+z")
        known = trail.undone.pop() else panic("nothing was undone")
        trail.done.push(before)
      }
      :reload => tab.reload()
      :add => tab.click("Add Back up")
    }

    if act is :undo | :redo {
      expect cards_in(tab) == known.routine
    } else if saved_in(tab).holding_for(farms.all[number]) != was_saved {
      trail.done.push(before)
    }

    is_own = not ["", starting_cards, titles_of(farms.all[number].example)].has(known.routine)
    is_replacement = act is :clear | :borrow | :follow_link | :bring_back
    if is_replacement and is_own and cards_in(tab) != known.routine { known.spare = known.routine }
    known.routine = cards_in(tab)
  }
}

test "a routine that differs from the starting one only in a check is the player's own" {
  tab = open_tab("/")
  tab.type("Ground for Until, line 2", "hedge")
  tab.visit("/?farm=there-and-back&orders=lower+until.grass.ahead+walk+end")
  tab.click("Use it")
  tab.click(bring_back)
  expect tab.value("Ground for Until, line 2") == "hedge"
}

test "the starting cards don't take the spare's place, even if they were put together by hand" {
  tab = open_tab("/")
  tab.click("Add Back up")
  tab.click("Clear the routine")
  for card in ["Lower plow", "Until", "Walk"] { tab.click("Add {card}") }
  expect cards_in(tab) == starting_cards
  borrow(tab)
  tab.click(bring_back)
  expect cards_in(tab) == "{starting_cards}, Back up"
}

test "a link with the cards that are already there leaves the spare alone" {
  tab = open_tab("/")
  tab.click("Add Back up")
  tab.click("Clear the routine")
  tab.click("Add Repeat")
  follow_link(tab, 0, "repeat end")
  tab.click(bring_back)
  expect cards_in(tab) == "{starting_cards}, Back up"
}

test "a tab that hasn't heard of another's routine keeps that one as the spare" {
  other = open_tab("/", browser: "other")
  other.click("Add Back up")
  tab = open_tab("/")
  tab.store(:local, "ox.routines", other.stored(:local, "ox.routines"), is_heard: false)
  tab.click("Clear the routine")
  tab.click(bring_back)
  expect cards_in(tab) == "{starting_cards}, Back up"
}

test "the hint says how to bring a routine back" {
  tab = open_tab("/")
  tab.click("Ask the old plowman")
  expect tab.has_text(css("dialog"), "“{bring_back}”")
}

test "after a change of farm, new cards go at the bottom" {
  tab = open_tab("/")
  tab.click(css(".title", text: "Lower plow"))
  go_to_numbered(tab, 1)
  tab.click("Add Back up")
  expect cards_in(tab) == "{starting_cards}, Back up"
}

// On farm 7, which starts with no cards, the routine is Walk and the spare is Lower plow, Back up.
fn open_with_a_spare() -> BrowserTab {
  tab = open_tab("/")
  go_to_numbered(tab, 6)
  for label in ["Add Lower plow", "Add Back up", "Clear the routine", "Add Walk"] {
    tab.click(label)
  }

  tab
}

test "Undo puts back the spare that was brought back, and Redo takes it again" {
  (is_redone, routine_cards, spare_cards) =
    each((false, "Walk", "Lower plow, Back up"), (true, "Lower plow, Back up", "Walk"))
  tab = open_with_a_spare()
  for label in [bring_back, "Undo"] { tab.click(label) }
  expect cards_in(tab) == "Walk" and tab.is_visible(bring_back)

  if is_redone { tab.click("Redo") }
  tab.reload()
  expect cards_in(tab) == routine_cards
  tab.click(bring_back)
  expect cards_in(tab) == spare_cards
}

test "Undo puts back the spare that Clear replaced" {
  tab = open_with_a_spare()
  for label in ["Clear the routine", "Undo", "Undo"] { tab.click(label) }
  tab.reload()
  expect cards_in(tab) == ""
  tab.click(bring_back)
  expect cards_in(tab) == "Lower plow, Back up"
}

fn saved_in(tab: BrowserTab) -> Saved {
  saves.read(tab.stored(:local, "ox.routines") else "").saved
}

// Farm 7's routine and spare, as a reload would find them.
fn stored_pair(tab: BrowserTab) -> (Routine, Routine?) {
  (stored, gores) = (saved_in(tab), farms.all[6])
  (stored.routine_for(gores), stored.spares.get(gores.id))
}

// As another tab might, which leaves the routine as it was.
fn store_spare(tab: BrowserTab, orders: Str, is_heard: Bool) {
  var stored = saved_in(tab)
  stored.spares[farms.all[6].id] = routine_of(orders)
  tab.store(:local, "ox.routines", json.encode(stored), is_heard: is_heard)
}

// Presses Undo or Redo, which has to save the pair that's on top of `from`, or else change nothing.
fn expect_step(
  tab: BrowserTab,
  keys: Str,
  edit from: List<(Routine, Routine?)>,
  edit to: List<(Routine, Routine?)>,
) {
  var expected = stored_pair(tab)
  if from.pop() is some(pair) {
    to.push(expected)
    expected = pair
  }

  tab.press(keys)
  expect stored_pair(tab) == expected and cards_in(tab) == titles_of(expected.0)
}

type Happening = undo | redo | save_elsewhere | bring_back | change

const happenings: List<Happening> = [
  :undo, :undo, :redo, :save_elsewhere, :bring_back, :bring_back, :change, :change, :change,
  :change,
]

test "Undo and Redo save each routine and spare that there was, but never over another tab's" {
  set_time_limit(2m)
  var dice = random.new(each(0..6))
  tab = open_tab("/")
  go_to_numbered(tab, 6)
  var done = List<(Routine, Routine?)>(), undone = List<(Routine, Routine?)>()
  for turn in 1..=24 {
    before = stored_pair(tab)
    match one_of(happenings, edit dice) {
      :undo => expect_step(tab, "ctrl+z", edit done, edit undone)
      :redo => expect_step(tab, "ctrl+shift+z", edit undone, edit done)
      :save_elsewhere => {
        store_spare(tab, "lift ".repeat(turn), dice.below(2) == 0)
        (done, undone) = ([], [])
      }
      own_edit => {
        if own_edit == :bring_back and tab.is_visible(bring_back) {
          tab.click(bring_back)
        } else {
          change_somehow(tab, edit dice)
        }

        if stored_pair(tab) != before { (done, undone) = (done + [before], []) }
      }
    }
  }

  for _ in 0..=done.size { expect_step(tab, "ctrl+z", edit done, edit undone) }
  for _ in 0..=undone.size { expect_step(tab, "ctrl+shift+z", edit undone, edit done) }
}

test "a spare that another tab has saved ends Undo and Redo, though the routine is as it was" {
  (tab, other) = (open_tab("/"), open_tab("/"))
  for label in ["Add Back up", "Clear the routine", "Add Walk", "Undo"] { tab.click(label) }
  for label in ["Add Lift plow", "Clear the routine"] { other.click(label) }
  expect cards_in(tab) == "" and tab.is_disabled("Undo") and tab.is_disabled("Redo")
}

test "a tab that hasn't heard of another's spare doesn't erase it, even after an edit of its own" {
  tab = open_with_a_spare()
  for label in ["Clear the routine", "Add Walk", "Undo"] { tab.click(label) }
  store_spare(tab, "lift", false)
  for label in each(["Undo"], ["Redo"], ["Add If", "Undo"]) { tab.click(label) }
  expect cards_in(tab) == "" and tab.is_disabled("Undo")
  tab.reload()
  tab.click(bring_back)
  expect cards_in(tab) == "Lift plow"
}

test "while storage is full, Undo still gives back the routine and the spare" {
  tab = open_with_a_spare()
  tab.set_storage_full(true)
  for label in [bring_back, "Add Walk", "Undo", "Undo"] { tab.click(label) }
  expect cards_in(tab) == "Walk"
  tab.click(bring_back)
  expect cards_in(tab) == "Lower plow, Back up"
}
