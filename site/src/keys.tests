import test_tabs { BrowserTab, css, open_tab }

with test_tabs

const ground = "Ground for Until, line 2"
const direction = "Direction for Until, line 2"

fn choices(tab: BrowserTab) -> List<Text> { [ground, direction, "Speed"].map(it => tab.value(it)) }

test "S, P and H step, plow and harvest from a closed menu, and leave it alone" {
  set_time_limit(2m)
  tab = open_tab("/")
  tab.set_frame_rate(4)
  tab.type(ground, "furrow")
  tab.press_in(each(ground, direction, "Speed"), "s")
  expect choices(tab) == ["furrow", "ahead", "trot"] and tab.is_visible("Line 1: Lower plow.")
  tab.press("p")
  expect tab.is_visible("Pause")
  tab.press("h")
  expect choices(tab) == ["furrow", "ahead", "trot"] and tab.is_visible("Harvest 2 of 2")

  tab.press("ctrl+z")
  expect tab.value(ground) == "grass" and tab.is_disabled("Undo")
}

test "in every field that Tab comes to, the three keys work and save nothing" {
  set_time_limit(2m)
  tab = open_tab("/?farm=there-and-back&orders=until.grass.ahead+walk+end+if.hedge.left+end")
  tab.set_frame_rate(4)
  before = tab.stored(:local, "ox.routines")
  tab.focus("Farm 1: There and Back")
  var fields_met = 0
  while not tab.is_focused("Depths on map") {
    tab.press("tab")
    if tab.count(css(":is(select, input):focus")) == 0 { continue }
    fields_met += 1
    for (key, sign) in [("p", "Pause"), ("s", "Go on"), ("h", "Harvest 2 of 2")] {
      tab.press(key)
      expect tab.is_visible(sign) and tab.stored(:local, "ox.routines") == before
    }
  }

  expect fields_met == tab.count(css("select, input"))
}
