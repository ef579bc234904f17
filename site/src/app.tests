import test_tabs { css, open_tab }

with test_tabs

test "each farm shows its own fields, and the large map follows the tabs" {
  tab = open_tab("/")
  expect tab.texts(css(".field-name")) == ["Home Piece", "The Pightle", "Long Tongue"]
  expect tab.count(css(".big-map .stubble")) == 18
  tab.click(css(".field-name", text: "The Pightle"))
  expect tab.count(css(".big-map .stubble")) == 10

  tab.click("Farm 6: Grandfather’s Ridges")
  expect tab.count(css(".big-map .stubble")) == 48
  expect tab.attribute(css(".big-map .pool"), "d")?.starts_with("M80 80h40v40h-40z") == true
}

test "the trail follows the routine as it's edited" {
  tab = open_tab("/")
  expect tab.attribute(css(".big-map .stop"), "transform") == "translate(400 80) rotate(0)"
  tab.click("Add Turn right")
  expect tab.attribute(css(".big-map .stop"), "transform") == "translate(440 120) rotate(90)"
}

test "the page fits a phone, with the longest cards and the widest ledger" {
  tab = open_tab(
    "/?farm=long-lease&orders=repeat+repeat+until.no.stubble.ahead_right+walk+end+back+end+end"
  )
  tab.resize(360, 740)
  tab.click("Harvest")
  expect tab.is_visible("The rent is short.")
  expect not tab.overflows_horizontally(css("html"))
  expect not tab.overflows_horizontally(css(".routine"))
  expect not tab.overflows_horizontally(css(".ledger"))
}

test "in a long routine, a new card is scrolled into view" {
  tab = open_tab("/?farm=balks&orders={"walk+".repeat(40)}")
  tab.resize(1280, 720)
  tab.click("Add Back up")
  (cursor, list) = (tab.bounding_box(css(".cursor")), tab.bounding_box(css(".routine")))
  expect cursor.overlaps(list)
}

test "pressing things at random breaks nothing" {
  set_time_limit(2m)
  tab = open_tab("/")
  tab.set_frame_rate(4)
  tab.run_random_steps(80)
}
