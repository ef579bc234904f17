import test_tabs { BrowserTab, css, open_tab }
import ./helpers {
  borrow, cards_in, copy_of, crops_in, drawn_id, go_to_mine, is_inside, open_on, screen_of,
}

with test_tabs

test "each farm shows its own fields, and the large map follows the tabs" {
  tab = open_tab("/")
  expect tab.texts(css(".field-name")) == ["Home Piece", "The Pightle", "Long Tongue"]
  expect tab.count(css(".big-map .stubble")) == 18
  tab.click(css(".field-name", text: "The Pightle"))
  expect tab.count(css(".big-map .stubble")) == 10

  tab.click("Farm 6: Grandfather’s Ridges")
  expect tab.count(css(".big-map .stubble")) == 48
  expect tab.attribute(css(".big-map .pool"), "d")?.starts_with("M80 80h40v40h-40z") == true
}

fn stored_farm(tab: BrowserTab) -> List<Text> {
  ["ox.farm", "ox.drawn_farm"].map(key => tab.stored(:session, key) else "nothing")
}

test "a tab's farm is saved as a number and a drawn farm's id" {
  tab = open_on([copy_of(1)])
  tab.click("Farm 3: The Crooked Mile")
  expect stored_farm(tab) == ["2", `""`]
  go_to_mine(tab, "My farm")
  expect stored_farm(tab) == ["0", "\"{drawn_id(0)}\""]
}

test "choosing the farm that's already open leaves its field and its cursor where they were" {
  tab = open_tab("/")
  tab.click(css(".field-name", text: "The Pightle"))
  tab.click(css(".title", text: "Lower plow"))
  for label in ["Farm 1: There and Back", "Add Back up"] { tab.click(label) }
  expect cards_in(tab) == "Lower plow, Back up, Until, Walk, End"
  expect tab.texts(css("[aria-selected=true] .field-name")) == ["The Pightle"]
}

test "the trail follows the routine as it's edited" {
  tab = open_tab("/")
  expect tab.attribute(css(".big-map .stop"), "transform") == "translate(400 80) rotate(0)"
  tab.click("Add Turn right")
  expect tab.attribute(css(".big-map .stop"), "transform") == "translate(440 120) rotate(90)"
}

test "the page fits a phone, with the longest cards and the widest ledger" {
  tab = open_tab(
    "/?farm=long-lease&orders=repeat+repeat+until.no.stubble.ahead_right+walk+end+back+end+end"
  )
  tab.resize(360, 740)
  tab.click("Harvest")
  expect tab.is_visible("The rent is short.")
  expect not tab.overflows_horizontally(css("html"))
  expect not tab.overflows_horizontally(css(".routine"))
  expect not tab.overflows_horizontally(css(".ledger"))
}

test "in a long routine, a new card is scrolled into view" {
  tab = open_tab("/?farm=balks&orders={"walk+".repeat(40)}")
  tab.resize(1280, 720)
  tab.click("Add Back up")
  (cursor, list) = (tab.bounding_box(css(".cursor")), tab.bounding_box(css(".routine")))
  expect cursor.overlaps(list)
}

// A box's edge may be drawn a fraction of a pixel from where it was scrolled to.
const slack = 1.0

fn expect_deck_and_line_in_view(tab: BrowserTab, width: Int, height: Int, line_number: Int) {
  screen = screen_of(width, height)
  deck = tab.bounding_boxes(css(".deck button"))
  line = tab.bounding_box(css(".line:has([aria-label$=', line {line_number}']) .order-card"))
  expect deck.size == 9 and is_inside(line, tab.bounding_box(css(".routine")), slack)

  others = tab.bounding_boxes(css(".big-map, .masthead, .controls, [role=tooltip], [data-kind]"))
  for box in deck + [line] {
    expect is_inside(box, screen, slack) and not others.any(other => other.overlaps(box))
  }
}

test "on a phone held sideways, the deck and each new line stay in view" {
  set_time_limit(2m)
  tab = open_tab("/")
  tab.resize(844, 390)
  for line_number in 5..=17 {
    tab.click(if line_number == 5 { "Add Back up" } else { "Add Walk" })
    expect_deck_and_line_in_view(tab, 844, 390, line_number)
  }
}

const screens: List<(Int, Int)> = [
  (568, 320),
  (667, 375),
  (844, 390),
  (932, 430),
  (800, 560),
  (800, 600),
  (360, 640),
  (390, 844),
  (1280, 720),
]

test "on any screen, however it's scrolled, an addition leaves the deck and the new line in view" {
  set_time_limit(2m)
  (width, height) = screens[each(0..screens.size)]

  // The second link leaves a spare, whose button takes room from the list.
  tab = open_tab("/?farm=balks&orders=lift")
  tab.visit("/?farm=balks&orders={"walk+".repeat(30)}")
  tab.resize(width, height)
  tab.click("Use it")
  tab.click("Add Until")
  expect_deck_and_line_in_view(tab, width, height, 31)

  // New cards go under the first, which is then scrolled out of the list, and the page is scrolled.
  tab.click(css(".line:has([aria-label$=', line 1']) .title"))
  for added, scroll in [90.0, -90.0, 2000.0] {
    tab.scroll_by(css(".routine"), 0.0, 300.0)
    tab.scroll_by(css(".toolbar"), 0.0, scroll)
    tab.click("Add Repeat")
    expect_deck_and_line_in_view(tab, width, height, added + 2)
  }

  expect not tab.overflows_horizontally(css("html"))
}

test "pressing things at random breaks nothing" {
  set_time_limit(2m)
  tab = open_tab("/")
  tab.set_frame_rate(4)
  tab.run_random_steps(80)
}

test "the masthead keeps to one row on a tablet, and on a phone held sideways" {
  tab = open_tab("/")
  for (width, height) in [(568, 320), (667, 375), (1024, 768)] {
    tab.resize(width, height)
    expect tab.bounding_box(css(".masthead")).height < 70.0
  }
}

fn expect_whole_names_and_crops(tab: BrowserTab) {
  for number in 1..=3 {
    map = "[role=tab]:nth-child({number})"
    (name, crop) = (css("{map} .field-name"), css("{map} .field-crop"))
    for part in [name, crop] {
      expect not tab.overflows_horizontally(part)
      expect is_inside(tab.bounding_box(part), tab.bounding_box(css(map)), slack)
    }

    expect not tab.bounding_box(name).overlaps(tab.bounding_box(crop))
  }
}

test "on an upright phone, the small maps show their names whole beside their percentages" {
  set_time_limit(2m)
  tab = open_on([copy_of(2)])
  tab.resize(each(320, 390), 844)
  tab.click("Harvest")
  expect tab.texts(css(".field-name")) == ["First field", "Second field", "Third field"]
  expect_whole_names_and_crops(tab)

  tab.click("Farm 2: The Balks")
  borrow(tab)
  tab.click("Harvest")
  expect tab.texts(css(".field-name")) == ["Four Lands", "Church Furlong", "The Steps"]
  expect crops_in(tab) == ["100%", "100%", "100%"]
  expect_whole_names_and_crops(tab)
}
