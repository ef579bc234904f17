import test_tabs { BrowserTab, css, open_tab }

with test_tabs

fn section(tab: BrowserTab) -> Text { tab.texts(css(".section .depth")).join(" ") }
fn note(tab: BrowserTab) -> Text { tab.texts(css(".square-note")).join("") }

test "the cut shows ridges and hollows growing, while the total stays the same" {
  tab = open_tab("/")
  tab.click("Farm 4: Broad Acre")
  expect section(tab) == "0 4 4 4 4 4 4 0"
  expect tab.is_visible("264 units of soil, 240 of them on the cropland.")

  // He goes east on strips 1 and 5 and west on strip 3, so strip 2 is fed from both sides.
  tab.click("Harvest of year 3")
  expect section(tab) == "0 1 10 1 4 1 7 0" and tab.count(css(".section .water")) == 2
  expect tab.is_visible("264 units of soil, 240 of them on the cropland.")
}

test "soil that's thrown onto the grass is still counted" {
  // Home Piece has 18 squares that are 6 deep, and 34 of grass that are 2 deep.
  tab = open_tab("/")
  expect tab.is_visible("176 units of soil, 108 of them on the cropland.")
  tab.click("Harvest")
  expect tab.is_visible("176 units of soil, 90 of them on the cropland.")
}

test "the keys and the pointer choose a square, and the note explains its crop" {
  tab = open_tab("/")
  tab.click("Farm 4: Broad Acre")
  tab.click("Harvest of year 3")
  expect note(tab) == "Furrow, 1 deep: 1 sheaf."
  for key in ["up", "down"] { tab.press_in(css(".big-map .map"), key) }
  expect note(tab) == "Missed, 10 deep: 0 sheaves."
  tab.hover(css(".peg[transform='translate(120 120)']"))
  expect note(tab) == "Furrow, 1 deep, under a puddle: 0 sheaves."
}

test "depths can be shown on the map" {
  tab = open_tab("/")
  tab.click("Farm 5: The Deep Side")
  tab.click("Depths on map")
  expect tab.texts(css(".peg text"))[..16].join("") == "2999999999999224"
}

fn chosen(tab: BrowserTab) -> Text { tab.attribute(css(".peg.chosen"), "transform") else "" }

test "the keys move the survey the way that they point, and stop at the hedge" {
  tab = open_tab("/")
  tab.click("Farm 4: Broad Acre")
  tab.hover(css(".peg[transform='translate(80 40)']"))
  for (key, place) in [
    ("left", "40 40"), ("left", "40 40"), ("down", "40 80"), ("right", "80 80"),
  ] {
    tab.press_in(css(".big-map .map"), key)
    expect chosen(tab) == "translate({place})"
  }
}

test "the survey is of the field on the large map, as it lies at this moment" {
  // The Pightle has 10 squares that are 6 deep, and 20 of grass.
  tab = open_tab("/")
  tab.click(css(".field-name", text: "The Pightle"))
  expect tab.count(css(".peg")) == 30
  expect tab.is_visible("100 units of soil, 60 of them on the cropland.")

  // Two squares have been plowed, and have thrown their soil onto the grass.
  tab.type("Time of year", "310")
  expect tab.is_visible("100 units of soil, 58 of them on the cropland.")
}

test "the note counts a square's tramplings" {
  tab = open_tab("/?farm=there-and-back&orders=lower+walk+walk+lift+back+walk+back")
  tab.click("Harvest")
  tab.hover(css(".peg[transform='translate(80 80)']"))
  expect note(tab) == "Furrow, 4 deep, trampled 2 times: 2 sheaves."
  tab.hover(css(".peg[transform='translate(120 80)']"))
  expect note(tab) == "Furrow, 4 deep, trampled 1 time: 3 sheaves."
}

test "the cut draws the soil and the water on it to one scale" {
  // This square is 1 deep, and its puddle stands level with the headland, which is 2 deep.
  tab = open_tab("/")
  tab.click("Farm 4: Broad Acre")
  tab.click("Harvest of year 3")
  tab.hover(css(".peg[transform='translate(120 120)']"))
  expect tab.attribute(css(".section .chosen .earth"), "height") == "7.8"
  expect tab.attribute(css(".section .chosen .water"), "height") == "15.6"
}

test "while he works, the cut and the note show a puddle only if the routine looks for one" {
  (sight, is_shown) = each(("puddle", true), ("hedge", false))
  tab = open_tab("/?farm=old-ridges&orders=walk+until.no.{sight}.ahead+end")
  tab.hover(css(".peg[transform='translate(120 80)']"))
  tab.click("Step")
  expect tab.count(css(".section .water")) == if is_shown { 2 } else { 0 }
  expect note(tab) == if is_shown { "Stubble, 1 deep, under a puddle." } else { "Stubble, 1 deep." }
}

test "the cut and the note keep the year's puddles, whatever he plows, until the harvest" {
  // He fills the first of these squares to the brim, and digs a hollow in the second.
  (link, place, while_working, at_harvest) = each(
    (
      "old-ridges&orders=lower+walk+if.puddle.right+end",
      "80 80",
      "Stubble, 2 deep, under a puddle.",
      "Missed, 2 deep: 0 sheaves.",
    ),
    (
      "broad-acre&orders=walk+right+lower+walk+if.puddle.right+end",
      "120 120",
      "Furrow, 3 deep.",
      "Furrow, 3 deep, under a puddle: 1 sheaf.",
    ),
  )
  tab = open_tab("/?farm={link}")
  tab.hover(css(".peg[transform='translate({place})']"))
  while not tab.has_text(css(".commentary"), "puddle") { tab.click("Step") }
  water = css(".section .chosen .water")
  expect note(tab) == while_working and tab.count(water) == Int(while_working.contains("puddle"))
  tab.click("Harvest of year 1")
  expect note(tab) == at_harvest and tab.count(water) == Int(at_harvest.contains("puddle"))
}
