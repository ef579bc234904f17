import test_tabs { BrowserTab, css, open_tab, wait }
import ./helpers { copy_of, drawn_id, give_orders, is_inside, land_in, open_on, screen_of }

with test_tabs

type RefusingCopier {}

RefusingCopier is Copier {
  fn write(self, _text: Str) -> Copier.write { :refused }
}

const any_message = ":is(dialog, [data-kind])"

const screens: List<(Int, Int)> = [(1400, 900), (390, 844), (667, 375), (320, 568), (568, 320)]

// It has 60 lines, and the longest words that there are.
const long_orders = "until.no.stubble.ahead_right end ".repeat(30)

// Nothing in the message sticks out sideways, and it and its buttons are all on the screen.
fn expect_message_to_fit(tab: BrowserTab, width: Int, height: Int) {
  expect not tab.overflows_horizontally(css("{any_message}, {any_message} :is(h2, p, textarea)"))
  for box in tab.bounding_boxes(css("{any_message}, {any_message} button")) {
    expect is_inside(box, screen_of(width, height))
  }
}

test "every message that quotes the player fits the screen" with Copier = RefusingCopier {} {
  set_time_limit(2m)
  (width, height) = screens[each(0..screens.size)]
  drawing = copy_of(4, name: "W".repeat(30))
  tab = open_on([drawing])
  tab.resize(width, height)
  tab.store(:local, "ox.routines", "\{\"routines\":\{\"{drawn_id(0)}\":7\}\}")
  tab.reload()
  wait(1s)
  expect_message_to_fit(tab, width, height)

  give_orders(tab, long_orders)
  tab.visit("/?drawn={drawing.packed()}&orders=walk")
  for button in ["", "Delete", "Share this farm", "Copy a link to this routine"] {
    if button != "" { tab.click(button) }
    wait(1s)
    expect_message_to_fit(tab, width, height)
    tab.press("escape")
  }
}

test "a link that can't be copied is shown whole, and works for a friend"
    with Copier = RefusingCopier {} {
  set_time_limit(2m)
  tab = open_on([copy_of(4)])
  give_orders(tab, long_orders)
  (button, cards) =
    each(("Share this farm", "0 cards"), ("Copy a link to this routine", "30 cards"))
  tab.click(button)
  shown = tab.value("Link")
  expect tab.is_focused("Link") and shown.starts_with("http")
  tab.click("Dismiss")
  expect not tab.is_visible("Link") and tab.is_focused(button)

  friend = open_tab("/?{shown.cut('?').1 else ""}", browser: "friend")
  expect land_in(friend) == land_in(tab) and friend.is_visible(cards)
}
