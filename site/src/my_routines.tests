import test_tabs { BrowserTab, css, open_blank_tab, open_tab }
import ./helpers { bring_back, cards_in, go_to_numbered, routine_of, starting_cards }

with test_tabs

fn save_in(tab: BrowserTab) -> Text { tab.stored(:local, "ox.routines") else "" }

fn messages(tab: BrowserTab) -> List<Text> {
  tab.texts(css("[data-kind]")).map(toast => toast.replace(" ×", ""))
}

fn open_with(save: Str) -> BrowserTab {
  tab = open_blank_tab()
  tab.store(:local, "ox.routines", save)
  tab.visit("/")
  tab
}

test "a damaged routine resets only its own farm, and the page says so once" {
  tab = open_tab("/")
  tab.click("Add Back up")
  tab.click("Farm 2: The Balks")
  tab.click("Add Repeat")
  damaged = save_in(tab).replace(`"repeat"`, `"end"`)
  tab.store(:local, "ox.routines", damaged)
  tab.reload()
  message = "Your routine for The Balks couldn’t be read."
  expect tab.is_visible(message) and cards_in(tab) == starting_cards

  tab.reload()
  expect not tab.is_visible(message)
  tab.click("Add Walk")
  tab.reload()
  expect cards_in(tab) == "{starting_cards}, Walk"
  tab.click("Farm 1: There and Back")
  expect cards_in(tab) == "{starting_cards}, Back up"
  expect tab.stored(:local, "ox.routines.unread") == damaged
}

// Each of these is JSON, and none is a routine.
const damaged_routines: List<Text> = [
  `{"lines":[{"id":0,"card":"repeat"}]}`,
  `{"lines":[{"id":0,"card":{"order":"gallop"}}]}`,
  `{"lines":[{"id":0,"card":"repeat"},{"id":0,"card":"end"}]}`,
  `{"lines":[],"lines":7}`,
  "[".repeat(300) + "]".repeat(300),
  "null",
]

test "wherever a save is damaged, and however, only that routine or spare is lost" {
  set_time_limit(2m)
  (place, damage) = (each(0..4), damaged_routines[each(0..damaged_routines.size)])

  // The first two farms' routines, and then their spares.
  var parts = ["walk", "left", "right", "back"].map(orders => json.encode(routine_of(orders)))
  parts[place] = damage
  by_farm = parts.chunks(2).map(it => "\{\"there-and-back\":{it[0]},\"balks\":{it[1]}\}")
  save = "\{\"routines\":{by_farm[0]},\"spares\":{by_farm[1]}\}"

  tab = open_with(save)
  if place < 2 {
    expect messages(tab) == ["Your routine for {farms.all[place].name} couldn’t be read."]
  } else {
    expect messages(tab).is_empty()
  }

  tab.reload()
  expect messages(tab).is_empty() and tab.stored(:local, "ox.routines.unread") == save

  for number, (routine, spare) in [("Walk", "Turn right"), ("Turn left", "Back up")] {
    go_to_numbered(tab, number)
    expect cards_in(tab) == if place == number { starting_cards } else { routine }
    if place == number + 2 {
      expect not tab.is_visible(bring_back)
    } else {
      tab.click(bring_back)
      expect cards_in(tab) == spare
    }
  }
}

test "a save that can't be read at all is set aside, and the page says so once" {
  save = each("", "junk", "[]", `{"routines":{"balks":{"li`, `{"routines":7}`, `{"routinez":{}}`)
  tab = open_with(save)
  expect messages(tab) == ["Your saved routines couldn’t be read."]
    and cards_in(tab) == starting_cards
  tab.reload()
  expect messages(tab).is_empty() and tab.stored(:local, "ox.routines.unread") == save
}

test "a save from before there were spares still opens" {
  tab = open_with(`{"routines":{"there-and-back":{"lines":[{"id":4,"card":{"order":"back"}}]}}}`)
  expect cards_in(tab) == "Back up" and messages(tab).is_empty()
  expect tab.stored(:local, "ox.routines.unread") is none
}

const damaged_balks = `{"routines":{"balks":{"lines":[{"id":0,"card":"end"}]}}}`

test "damage that comes while the page is open is told of before it's saved over" {
  (tab, other) = (open_tab("/"), open_tab("/"))
  tab.store(:local, "ox.routines", damaged_balks, is_heard: each(true, false))
  tab.click(each("Add Back up", "Clear the routine"))
  edited = cards_in(tab)
  other.click("Add Walk")
  other.click("Undo")
  expect messages(tab) == ["Your routine for The Balks couldn’t be read."]
  expect messages(other).is_empty() and cards_in(other) == edited
  expect tab.stored(:local, "ox.routines.unread") == damaged_balks
}

test "while storage is full, damage is told of once and the text stays put" {
  tab = open_blank_tab()
  tab.store(:local, "ox.routines", damaged_balks)
  tab.set_storage_full(true)
  tab.visit("/")
  for _ in 0..2 { tab.click("Add Back up") }
  expect messages(tab) == ["Your routine for The Balks couldn’t be read."]
  expect cards_in(tab) == "{starting_cards}, Back up, Back up" and save_in(tab) == damaged_balks

  tab.set_storage_full(false)
  tab.click("Add Walk")
  tab.reload()
  expect cards_in(tab) == "{starting_cards}, Back up, Back up, Walk" and messages(tab).is_empty()
  expect tab.stored(:local, "ox.routines.unread") == damaged_balks
}
