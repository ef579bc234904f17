import test_tabs { css, open_tab }
import ./farms
import ./helpers { borrow, cards_in, go_to_numbered, ribbons_in }

with test_tabs

test "the old plowman's routine pays the rent on every farm, and wins just what he says" {
  set_time_limit(2m)
  tab = open_tab("/")
  for number, farm in farms.all {
    go_to_numbered(tab, number)
    tab.click("Ask the old plowman")
    expect tab.is_visible("“{farm.hint else ""}”")
    hint = tab.texts(css("dialog")).join("")
    tab.click("Borrow his routine")
    tab.click("Harvest")
    expect tab.count(css(".verdict.paid")) == 1
    won = ribbons_in(tab)
    expect hint.contains(["pays the rent", "wins the prize", "wins all three ribbons"][won - 1])
    expect tab.is_visible("Next farm") == (number < 7)
  }
}

test "Undo brings back the routine that his replaced, even after a look at the next farm" {
  tab = open_tab("/")
  tab.click("Add Back up")
  borrow(tab)
  tab.click("Harvest")
  tab.click("Next farm")
  tab.click("Farm 1: There and Back")
  tab.press("ctrl+z")
  expect cards_in(tab) == "Lower plow, Until, Walk, End, Back up"
}

test "the keys that the rules list work, but not behind the rules" {
  tab = open_tab("/")
  tab.click("How to play")
  expect tab.is_visible("Follow one card")
  tab.press("s")
  tab.click("To the fields")
  expect tab.is_visible("The plan")
  tab.press("s")
  expect tab.is_visible("Line 1: Lower plow.")
  tab.press("p")
  expect tab.is_visible("Pause")
  tab.press("h")
  expect tab.is_visible("Harvest 2 of 2")
}

test "the hint says beforehand how much his routine wins" {
  set_time_limit(2m)
  (all, prize, rent) = ("wins all three ribbons", "wins the prize", "pays the rent")
  tab = open_tab("/")
  for number, most in [all, all, prize, prize, prize, prize, rent, prize] {
    go_to_numbered(tab, number)
    tab.click("Ask the old plowman")
    expect [all, prize, rent].filter(words => tab.has_text(css("dialog"), words)) == [most]
    tab.click("I’ll try it myself")
    expect tab.count(css(".pips .won")) == 0
  }
}

test "the rules tell of the puddle test" {
  tab = open_tab("/")
  tab.click("How to play")
  expect tab.has_text(css("dialog"), "They can look for a puddle too")
  expect tab.has_text(css("dialog"), "he finds a puddle that he has made only next year")
}
