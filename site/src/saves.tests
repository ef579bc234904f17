import test_tabs { BrowserTab, css, open_tab }

const starting_cards = "Lower plow, Until, Walk, End"

fn cards(tab: BrowserTab) -> Text { tab.texts(css(".line .title")).join(", ") }
fn save_in(tab: BrowserTab) -> Text { tab.stored(:local, "ox.routines") else "" }

test "a damaged routine resets only its own farm, and the page says so once" with test_tabs {
  tab = open_tab("/")
  tab.click("Add Back up")
  tab.click("Farm 2: The Balks")
  tab.click("Add Repeat")
  damaged = save_in(tab).replace(`"repeat"`, `"end"`)
  tab.store(:local, "ox.routines", damaged)
  tab.reload()
  message = "Your routine for The Balks couldn’t be read."
  expect tab.is_visible(message) and cards(tab) == starting_cards

  tab.reload()
  expect not tab.is_visible(message)
  tab.click("Add Walk")
  tab.reload()
  expect cards(tab) == "{starting_cards}, Walk"
  tab.click("Farm 1: There and Back")
  expect cards(tab) == "{starting_cards}, Back up"
  expect tab.stored(:local, "ox.routines.unread") == damaged
}
