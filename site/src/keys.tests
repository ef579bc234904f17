import test_tabs { BrowserTab, open_tab }

with test_tabs

const ground = "Ground for Until, line 2"
const direction = "Direction for Until, line 2"

fn choices(tab: BrowserTab) -> List<Text> { [ground, direction, "Speed"].map(it => tab.value(it)) }

test "S, P and H step, plow and harvest from a closed menu, and leave it alone" {
  set_time_limit(2m)
  tab = open_tab("/")
  tab.set_frame_rate(4)
  tab.type(ground, "furrow")
  tab.press_in(each(ground, direction, "Speed"), "s")
  expect choices(tab) == ["furrow", "ahead", "trot"] and tab.is_visible("Line 1: Lower plow.")
  tab.press("p")
  expect tab.is_visible("Pause")
  tab.press("h")
  expect choices(tab) == ["furrow", "ahead", "trot"] and tab.is_visible("Harvest 2 of 2")

  tab.press("ctrl+z")
  expect tab.value(ground) == "grass" and tab.is_disabled("Undo")
}
