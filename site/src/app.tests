import test_tabs { css, open_tab }

with test_tabs

test "each farm shows its own fields, and the large map follows the tabs" {
  tab = open_tab("/")
  expect tab.texts(css(".field-name")) == ["Home Piece", "The Pightle", "Long Tongue"]
  expect tab.count(css(".big-map .stubble")) == 18
  tab.click(css(".field-name", text: "The Pightle"))
  expect tab.count(css(".big-map .stubble")) == 10

  tab.click("Farm 6: Grandfather’s Ridges")
  expect tab.count(css(".big-map .stubble")) == 48
  expect tab.attribute(css(".big-map .pool"), "d")?.starts_with("M80 80h40v40h-40z") == true
}

test "the trail follows the routine as it's edited" {
  tab = open_tab("/")
  expect tab.attribute(css(".big-map .stop"), "transform") == "translate(400 80) rotate(0)"
  tab.click("Add Turn right")
  expect tab.attribute(css(".big-map .stop"), "transform") == "translate(440 120) rotate(90)"
}
