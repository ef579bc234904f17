import test_tabs { BrowserTab, css, open_tab }

with test_tabs

const ground = "Ground for Until, line 2"
const direction = "Direction for Until, line 2"

fn choices(tab: BrowserTab) -> List<Text> { [ground, direction, "Speed"].map(it => tab.value(it)) }

test "S, P and H step, plow and harvest from a closed menu, and leave it alone" {
  set_time_limit(2m)
  tab = open_tab("/")
  tab.set_frame_rate(4)
  tab.type(ground, "furrow")
  tab.press_in(each(ground, direction, "Speed"), "s")
  expect choices(tab) == ["furrow", "ahead", "trot"] and tab.is_visible("Line 1: Lower plow.")
  tab.press("p")
  expect tab.is_visible("Pause")
  tab.press("h")
  expect choices(tab) == ["furrow", "ahead", "trot"] and tab.is_visible("Harvest 2 of 2")

  tab.press("ctrl+z")
  expect tab.value(ground) == "grass" and tab.is_disabled("Undo")
}

test "in every field that Tab comes to, the three keys work and save nothing" {
  set_time_limit(2m)
  tab = open_tab("/?farm=there-and-back&orders=until.grass.ahead+walk+end+if.hedge.left+end")
  tab.set_frame_rate(4)
  before = tab.stored(:local, "ox.routines")
  tab.focus("Farm 1: There and Back")
  var fields_met = 0
  while not tab.is_focused("Depths on map") {
    tab.press("tab")
    if tab.count(css(":is(select, input):focus")) == 0 { continue }
    fields_met += 1
    for (key, sign) in [("p", "Pause"), ("s", "Go on"), ("h", "Harvest 2 of 2")] {
      tab.press(key)
      expect tab.is_visible(sign) and tab.stored(:local, "ox.routines") == before
    }
  }

  expect fields_met == tab.count(css("select, input"))
}

test "a key that's held down doesn't reach the menu either" {
  tab = open_tab("/")
  tab.focus(ground)
  tab.key_down("s")
  tab.key_repeat("s")
  tab.key_up("s")
  expect tab.value(ground) == "grass" and tab.is_visible("Year 1 of 2")
}

test "the arrow keys still choose, and an open menu and the Name box still take letters" {
  tab = open_tab("/")
  tab.press_in(ground, "down")
  expect tab.value(ground) == "stubble"

  tab.click(ground)
  for key in ["p", "enter"] { tab.press(key) }
  expect tab.value(ground) == "puddle" and tab.is_visible("The plan")

  tab.click("Make a farm")
  tab.type("Name", "shop")
  expect tab.value("Name") == "shop"
  tab.click("Cancel")
  expect tab.is_visible("The plan")
}
