import random
import test_tabs { BrowserTab, css, open_tab }
import ./farms
import ./helpers {
  borrow, bring_back, cards_in, go_to_numbered, link_to, one_of, saved_in, starting_cards,
  titles_of,
}

with test_tabs

test "a routine that his replaced can be brought back after a reload, as one step of Undo" {
  tab = open_tab("/")
  tab.click("Add Back up")
  borrow(tab)
  tab.click("Clear the routine")
  tab.reload()
  expect cards_in(tab) == ""
  tab.click(bring_back)
  expect cards_in(tab) == "{starting_cards}, Back up" and not tab.is_visible(bring_back)
  tab.click("Undo")
  expect cards_in(tab) == "" and tab.is_visible(bring_back)

  go_to_numbered(tab, 1)
  expect not tab.is_visible(bring_back)
  borrow(tab)
  expect not tab.is_visible(bring_back)
}

test "a routine that a link replaced can be brought back, and the two then change places" {
  tab = open_tab("/")
  tab.click("Add Back up")
  tab.visit("/?farm=there-and-back&orders=lift+walk")
  tab.click("Use it")
  tab.reload()
  tab.click(bring_back)
  expect cards_in(tab) == "{starting_cards}, Back up"
  tab.click(bring_back)
  expect cards_in(tab) == "Lift plow, Walk"
}

// A farm's routine and its spare as the player knows them, by their cards.
data Remembered { routine: Text = starting_cards, spare: Text? = none }

// What one tab's Undo and Redo would bring back on one farm.
data Trail { done: List<Remembered> = [], undone: List<Remembered> = [] }

fn follow_link(tab: BrowserTab, number: Size, orders: Str) {
  tab.visit(link_to(farms.all[number].id, orders))
  if tab.is_visible("Use it") { tab.click("Use it") }
}

type Act = clear | borrow | follow_link | bring_back | undo | redo | reload | add

const acts: List<Act> = [
  :clear, :borrow, :follow_link, :bring_back, :bring_back, :undo, :redo, :reload, :add, :add,
]

test "whatever is done, in either tab, the last routine of one's own to be replaced can come back" {
  set_time_limit(2m)
  var dice = random.new(each(0..6))
  tabs = [open_tab("/"), open_tab("/")]
  var remembered = [Remembered {}, Remembered {}]
  var trails = Map<(Int, Int), Trail>()
  for _ in 0..30 {
    (which, number) = (Int(dice.below(4) == 0), dice.below(2))
    tab = tabs[which]
    go_to_numbered(tab, number)
    edit known = remembered[number]
    edit trail = trails.get_or_insert((which, number), Trail {})
    (before, was_saved) = (copy known, saved_in(tab).holding_for(farms.all[number]))
    expect cards_in(tab) == known.routine
    has_other_spare = known.spare is some(spare) and spare != known.routine
    expect tab.is_visible(bring_back) == has_other_spare

    act = one_of(acts, edit dice)
    match act {
      :clear => if tab.is_enabled("Clear the routine") { tab.click("Clear the routine") }
      :borrow => borrow(tab)
      :follow_link => follow_link(
        tab,
        number,
        one_of(["lift walk", "lower until.grass.ahead walk end"], edit dice),
      )
      :bring_back => if has_other_spare {
        tab.click(bring_back)
        expect cards_in(tab) == known.spare
      }
      :undo => if tab.is_enabled("Undo") {
        tab.press("ctrl+z")
        known = trail.done.pop() else panic("nothing was done")
        trail.undone.push(before)
      }
      :redo => if tab.is_enabled("Redo") {
        tab.press("ctrl+shift+z")
        known = trail.undone.pop() else panic("nothing was undone")
        trail.done.push(before)
      }
      :reload => tab.reload()
      :add => tab.click("Add Back up")
    }

    if act is :undo | :redo {
      expect cards_in(tab) == known.routine
    } else if saved_in(tab).holding_for(farms.all[number]) != was_saved {
      trail.done.push(before)
    }

    is_own = not ["", starting_cards, titles_of(farms.all[number].plowman)].has(known.routine)
    is_replacement = act is :clear | :borrow | :follow_link | :bring_back
    if is_replacement and is_own and cards_in(tab) != known.routine { known.spare = known.routine }
    known.routine = cards_in(tab)
  }
}

test "a routine that differs from the starting one only in a check is the player's own" {
  tab = open_tab("/")
  tab.type("Ground for Until, line 2", "hedge")
  tab.visit("/?farm=there-and-back&orders=lower+until.grass.ahead+walk+end")
  tab.click("Use it")
  tab.click(bring_back)
  expect tab.value("Ground for Until, line 2") == "hedge"
}

test "the starting cards don't take the spare's place, even if they were put together by hand" {
  tab = open_tab("/")
  tab.click("Add Back up")
  tab.click("Clear the routine")
  for card in ["Lower plow", "Until", "Walk"] { tab.click("Add {card}") }
  expect cards_in(tab) == starting_cards
  borrow(tab)
  tab.click(bring_back)
  expect cards_in(tab) == "{starting_cards}, Back up"
}

test "a link with the cards that are already there leaves the spare alone" {
  tab = open_tab("/")
  tab.click("Add Back up")
  tab.click("Clear the routine")
  tab.click("Add Repeat")
  follow_link(tab, 0, "repeat end")
  tab.click(bring_back)
  expect cards_in(tab) == "{starting_cards}, Back up"
}

test "a tab that hasn't heard of another's routine keeps that one as the spare" {
  other = open_tab("/", browser: "other")
  other.click("Add Back up")
  tab = open_tab("/")
  tab.store(:local, "ox.routines", other.stored(:local, "ox.routines"), is_heard: false)
  tab.click("Clear the routine")
  tab.click(bring_back)
  expect cards_in(tab) == "{starting_cards}, Back up"
}

test "the hint says how to bring a routine back" {
  tab = open_tab("/")
  tab.click("Ask the old plowman")
  expect tab.has_text(css("dialog"), "“{bring_back}”")
}

test "after a change of farm, new cards go at the bottom" {
  tab = open_tab("/")
  tab.click(css(".title", text: "Lower plow"))
  go_to_numbered(tab, 1)
  tab.click("Add Back up")
  expect cards_in(tab) == "{starting_cards}, Back up"
}
