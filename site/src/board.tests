import test_tabs { BrowserTab, css, open_blank_tab, open_tab }
import ./helpers {
  cards_in, center_of, crops_in, drag_paint, every_strip, give_orders, is_inside, is_ox_at,
  missed_in, screen_of, show_on_board,
}

with test_tabs

fn copy_farm_4() -> BrowserTab {
  tab = open_blank_tab()
  tab.add_touch_screen()
  tab.visit("/")
  tab.resize(390, 844)
  tab.click("Farm 4: Broad Acre")
  tab.click("Make a farm")
  tab
}

// The depths that a row shows inside the outer ring, with a # for a square that shows none.
fn row_of(tab: BrowserTab, row: Int) -> Text {
  labels = tab.texts(css("#sketch .label[transform$=' {40 * (row - 1)})']"))
  labels.map(label => if label.is_empty() { "#" } else { label }).join("")
}

fn undo_button() -> Text { css("dialog button", text: "Undo") }

test "the gate and the outer ring take no paint, and one Undo takes back a whole drag" {
  tab = copy_farm_4()
  drag_paint(tab, "Hedge", [(2, 2)])
  drag_paint(tab, "Grass", [(1, 2)])
  expect is_ox_at(tab, "#sketch", 2, 2) and tab.is_disabled(undo_button())
  expect tab.count(css("#sketch .tile.hedge")) == 176 - 72

  drag_paint(tab, "Hedge", [(3, 3), (12, 3)])
  tab.point_at(css("#sketch"), center_of(13), center_of(3))
  expect row_of(tab, 3) == "2##########2##"
  tab.click(undo_button())
  expect row_of(tab, 3) == "244444444442##" and tab.is_disabled(undo_button())
}

test "a finger paints as a mouse does, and a second one is ignored" {
  tab = copy_farm_4()
  tab.tap("Cropland 9 deep")
  tab.finger_down(css("#sketch"), center_of(15), center_of(4))
  tab.finger_down(css("#sketch"), center_of(4), center_of(5), finger: 2)
  tab.finger_up(finger: 2)
  tab.finger_move(css("#sketch"), center_of(15), center_of(14))
  tab.finger_up()
  expect row_of(tab, 5) == "244444444442#9" and row_of(tab, 10) == "#############9"

  tab.click("Done")
  expect tab.is_visible("327 units of soil, 303 of them on the cropland.")
}

test "a field without cropland is refused and shown, and the drawing stays" {
  tab = copy_farm_4()
  drag_paint(tab, "Gate", [(5, 9)])
  show_on_board(tab, "Second field")
  drag_paint(tab, "Grass", List.filled_by(16, i => (if i % 2 == 0 { 3 } else { 11 }, 2 + i / 2)))
  show_on_board(tab, "Third field")
  tab.click("Done")
  expect tab.is_visible("Second field has no cropland.") and row_of(tab, 9) == "22222222222###"
  expect tab.stored_keys(:local).is_empty()
  show_on_board(tab, "First field")
  expect is_ox_at(tab, "#sketch", 5, 9)
}

test "the field, the paints and Done are all in view, on a phone held either way" {
  set_time_limit(2m)
  tab = copy_farm_4()
  for (width, height) in [(360, 640), (390, 844), (568, 320), (844, 390), (1280, 720)] {
    tab.resize(width, height)
    for box in tab.bounding_boxes(css("#sketch, dialog button, dialog input")) {
      expect is_inside(box, screen_of(width, height))
    }
  }
}

test "the gate can be moved by keys alone, and the ox then starts there" {
  tab = copy_farm_4()
  for _ in 0..8 {
    if not tab.is_focused(css("#sketch")) { tab.press("tab") }
  }

  for key in ["o", "left", "up", "down", "down", "space"] { tab.press(key) }
  expect is_ox_at(tab, "#sketch", 2, 4) and tab.has_text(css("dialog"), "Column 2, row 4: Gate")
  expect row_of(tab, 2) == "244444444442##"

  tab.press_in("Done", "enter")
  give_orders(tab, every_strip)
  tab.click("Harvest")
  expect crops_in(tab) == ["66%", "100%", "100%"]
  expect missed_in(tab) == ["20", "0", "0"]
}

test "Space that's held makes one stroke, and the board's keys don't reach the game" {
  tab = open_tab("/")
  for label in ["Add Back up", "Make a farm"] { tab.click(label) }
  for key in ["7", "right", "enter", "right", "h"] { tab.press_in(css("#sketch"), key) }
  tab.key_down("space")
  for _ in 0..3 { tab.press("right") }
  tab.key_up("space")
  tab.press("right")
  expect row_of(tab, 2) == "#7####2222####"
  tab.press("ctrl+z")
  expect row_of(tab, 2) == "#722222222####"
  for _ in 0..2 { tab.press("ctrl+z") }

  tab.type("Name", "go 5")
  expect tab.attribute("Hedge", "aria-pressed") == "true"
  tab.click("Cancel")
  expect cards_in(tab).ends_with("Back up") and tab.is_visible("The plan")
}

test "the board keeps the keys once Undo has run out under the focus" {
  tab = open_tab("/")
  for label in ["Add Back up", "Make a farm"] { tab.click(label) }
  drag_paint(tab, "Grass", [(5, 3)])
  tab.click(undo_button())
  for key in ["ctrl+z", "h"] { tab.press(key) }
  expect tab.attribute("Hedge", "aria-pressed") == "true"
  tab.click("Cancel")
  expect cards_in(tab).ends_with("Back up") and tab.is_visible("The plan")
}

test "Escape asks before it throws changes away" {
  tab = open_tab("/")
  tab.click("Make a farm")
  tab.press("escape")
  expect not tab.is_visible("Drawing board")

  tab.click("Make a farm")
  tab.press_in(css("#sketch"), "space")
  for _ in 0..5 { tab.press("escape") }
  tab.click("Keep drawing")
  expect row_of(tab, 2) == "4222222222####"
  tab.press("escape")
  tab.click("Throw away")
  expect not tab.is_visible("Drawing board") and tab.stored_keys(:local).is_empty()
}

test "the keys go on from the square that was last pressed" {
  tab = copy_farm_4()
  drag_paint(tab, "Grass", [(6, 5)])
  for key in ["right", "space"] { tab.press(key) }
  expect row_of(tab, 5) == "244422444442##"
  expect tab.attribute(css(".nib"), "transform") == "translate(240 160)"
}
