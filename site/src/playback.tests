import test_tabs { BrowserTab, css, open_tab, wait }
import ./drawing { Draft, Drawing }
import ./helpers {
  every_strip_if_dry, give_orders, link_to, open_on, plot_of, ribbons_in, solve_the_first_farm,
}
import ./sketch { Sketch }

with test_tabs

fn commentary(tab: BrowserTab) -> Text {
  tab.texts(css(".commentary > :is(strong, span)")).join(": ")
}

fn furrows(tab: BrowserTab) -> Int { tab.count(css(".big-map .furrow")) }

fn open_slowly() -> BrowserTab {
  tab = open_tab("/")
  tab.set_frame_rate(10)
  tab
}

test "Step follows one card at a time, and shows what a check looks at" {
  tab = open_tab("/")
  expect commentary(tab) == "The plan: He stops when he runs out of cards."
  tab.click("Step")
  expect commentary(tab) == "Year 1 of 2: Line 1: Lower plow."
  tab.click("Step")
  expect commentary(tab) == "Year 1 of 2: Line 2: “grass ahead” is false."
  expect tab.attribute(css(".big-map .glance"), "transform") == "translate(80 80)"
  expect furrows(tab) == 0
  tab.click("Step")
  expect commentary(tab) == "Year 1 of 2: Line 3: Walk."
  expect tab.texts(css(".line[aria-current] .title")) == ["Walk"] and furrows(tab) == 1
  expect tab.attribute(css(".big-map .ox"), "transform") == "translate(80.0 80.0) rotate(0)"
}

test "stepping goes on through the harvest and into the next year" {
  tab = open_tab("/")
  for _ in 0..20 { tab.click("Step") }
  expect commentary(tab) == "Year 1 of 2: Line 2: “grass ahead” is true."
  tab.click("Step")
  expect commentary(tab) == "Year 1 of 2: He stops when he runs out of cards."
  tab.click("Step")
  expect commentary(tab).starts_with("Harvest 1 of 2")
  tab.click("Step")
  expect commentary(tab) == "Year 2 of 2: Line 1: Lower plow." and furrows(tab) == 0
}

test "Plow plays every year, can be paused, and can be played again" {
  set_time_limit(2m)
  tab = open_slowly()
  tab.click("Plow")
  wait(1s)
  tab.click("Pause")
  paused_at = furrows(tab)
  wait(5s)
  expect 0 < paused_at < 9 and furrows(tab) == paused_at

  tab.click("Go on")
  wait(10s)
  expect commentary(tab).starts_with("Harvest 2 of 2") and tab.is_disabled("Step")
  tab.click("Plow")
  expect commentary(tab).starts_with("Year 1 of 2")
}

test "a change of orders or of farm stops the ox, and takes him back to the gate" {
  set_time_limit(2m)
  tab = open_slowly()
  tab.click("Plow")
  wait(1s)
  tab.click(each("Add Back up", "Farm 8: The Long Lease"))
  wait(5s)
  expect commentary(tab).starts_with("The plan") and furrows(tab) == 0 and tab.is_visible("Plow")
}

test "the card that the hedge stopped is pointed out" {
  tab = open_tab("/")
  for _ in 0..3 { tab.click("Add Walk") }
  tab.click("Harvest")
  expect commentary(tab) == "Harvest 2 of 2: He stops at line 7, because the hedge is in the way."
  expect tab.texts(css(".line[aria-current] .line-number")) == ["7"]
}

test "the slider moves through the year, both ways" {
  tab = open_tab("/")
  tab.type("Time of year", "620")
  expect furrows(tab) == 5
  tab.type("Time of year", "310")
  expect furrows(tab) == 2
  tab.click("Back to the gate")
  expect commentary(tab).starts_with("The plan")
}

test "with the slider back at the year's start, he's at the gate" {
  tab = open_tab("/")
  tab.click("Step")
  tab.type("Time of year", "0")
  expect commentary(tab) == "Year 1 of 2: He’s at the gate."
}

test "the furrows and the flying soil are drawn the way that he's going" {
  tab = open_tab("/?farm=broad-acre&orders=walk+walk+right+lower+walk+walk")

  // Five paces and the lowering of the plow are over, and he's most of the way through the next.
  tab.type("Time of year", "670")
  expect tab.attribute(css(".big-map .furrow > g"), "transform") == "rotate(90)"
  expect tab.attribute(css(".big-map g:has(> .clod)"), "transform")
    == "translate(160 160) rotate(90)"
}

test "Go on starts the next year at once, and going back to an earlier one forgets no figure" {
  tab = open_slowly()
  tab.click("Harvest of year 1")
  tab.click("Go on")
  expect commentary(tab).starts_with("Year 2 of 2")
  tab.click("Harvest")
  tab.click("Harvest of year 1, 45%")
  expect tab.texts(css(".years strong")) == ["45%", "45%"]
}

test "he goes at the speed that's chosen" {
  (label, paces_a_second) = each(("Amble", 2), ("Trot", 7), ("Gallop", 25))
  tab = open_tab("/?farm=balks&orders=repeat+walk+back+end")
  tab.set_frame_rate(10)
  tab.type("Speed", label)
  tab.click("Plow")
  wait(1s)

  // A pace is 100 on the slider. This counts whole ones, since each step of a test takes a moment.
  expect tab.value("Time of year").to_int().map(ticks => ticks / 100) == paces_a_second
}

test "while he plays, the order that's under way is pointed out, and a turn takes two paces" {
  tab = open_tab("/?farm=broad-acre&orders=if.no.hedge.ahead+right+end+lower")
  expect tab.attribute("Time of year", "max") == "{4 + 200 + 100 + 100}"
  tab.set_frame_rate(10)
  tab.click("Plow")
  expect commentary(tab) == "Year 1 of 4: Line 2: Turn right."
}

test "the year waits for the slowest ox, and the commentary is about the one on the large map" {
  // The strips are 9, 6 and 10 long, so the oxen stop at 1040, 728 and 1144.
  tab = open_tab("/")
  expect tab.attribute("Time of year", "max") == "1244"
  tab.type("Time of year", "800")
  expect commentary(tab) == "Year 1 of 2: Line 3: Walk."
  tab.click(css(".field-name", text: "The Pightle"))
  expect commentary(tab) == "Year 1 of 2: He stops when he runs out of cards."
}

test "a loop that he's stuck in is pointed out" {
  tab = open_tab("/?farm=there-and-back&orders=walk+repeat+if.hedge.ahead+walk+end+end")
  tab.click("Harvest")
  expect commentary(tab)
    == "Harvest 2 of 2: He’s stuck at line 3, in a loop that gives him nothing to do."
  expect tab.texts(css(".line[aria-current] .line-number")) == ["3"]
}

test "when another tab changes the routine, the old one's plowing wins no ribbon" {
  set_time_limit(2m)
  one = open_slowly()
  solve_the_first_farm(one)
  other = open_slowly()
  one.click("Plow")
  wait(1s)
  other.click("Clear the routine")
  wait(10s)
  expect commentary(one).starts_with("The plan") and ribbons_in(one) == 0

  other.click("Undo")
  one.click("Harvest")
  expect ribbons_in(one) == 3 and ribbons_in(other) == 3
}

// How many whole paces go by in a second, from the start of the year after this one.
fn paces_after(tab: BrowserTab, year: Int) -> Int {
  tab.click(css(".years button:nth-child({year})"))
  tab.click("Go on")
  wait(1s)
  expect commentary(tab).starts_with("Year {year + 1} of")
  (tab.value("Time of year").to_int() else panic("the slider has no number")) / 100
}

test "a year with a new path plays at the chosen speed, and one that repeats it is a time lapse" {
  set_time_limit(2m)
  tab = open_tab(link_to("old-ridges", every_strip_if_dry))
  tab.set_frame_rate(10)
  tab.type("Speed", "Amble")
  tab.click("Plow")
  wait(1s)
  expect tab.value("Time of year").to_int().map(ticks => ticks / 100) == 2
  expect paces_after(tab, 1) == 2
  expect paces_after(tab, 2) > 50
  wait(1s)
  expect commentary(tab).starts_with("Harvest 3 of 3")
}

test "one field's new path slows the year, and so does a lifted plow, but a new answer doesn't" {
  set_time_limit(2m)
  (if_wet, is_new_path) =
    each(("walk back", true), ("lift", true), ("", false), ("lift lower", false))

  // Only in the third field, which isn't on the large map, does his first year leave a puddle.
  (dry, wet) = (plot_of([">94", "..."]), plot_of([".4.", ">24", ".4."]))
  land = [Sketch.of(dry), Sketch.of(dry), Sketch.of(wet)]
  tab = open_on([Drawing.of(Draft { name: "Dip", years: 2, land })])
  give_orders(tab, "lower if.puddle.ahead {if_wet} end {"walk back ".repeat(10)}")
  tab.set_frame_rate(10)
  tab.type("Speed", "Amble")
  paces = paces_after(tab, 1)
  expect if is_new_path { paces == 2 } else { paces > 10 }
}
