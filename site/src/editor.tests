import test_tabs { BrowserTab, css, open_tab }
import ./helpers { borrow, cards_in, starting_cards }

with test_tabs

test "new cards go at the bottom, and inside a block that has just been added" {
  tab = open_tab("/")
  for card in ["Turn right", "If", "Back up"] { tab.click("Add {card}") }
  expect cards_in(tab) == "Lower plow, Until, Walk, End, Turn right, If, Back up, End"
  expect tab.is_visible("6 cards")

  tab.press_in("Add cards under Lower plow, line 1", "enter")
  tab.click("Add Lift plow")
  expect cards_in(tab).starts_with("Lower plow, Lift plow, Until")
}

test "a new card takes the place of one that was just removed" {
  tab = open_tab("/")
  tab.click(css(".title", text: "Walk"))
  tab.click("Remove Walk, line 3")
  tab.click("Add Back up")
  expect cards_in(tab) == "Lower plow, Until, Back up, End"
}

test "removing a block and clearing can both be undone and redone" {
  tab = open_tab("/")
  expect tab.is_disabled("Undo")
  tab.click("Remove Until, line 2")
  tab.click("Clear the routine")
  expect tab.is_visible("0 cards")
  tab.click("Undo")
  expect cards_in(tab) == "Lower plow, Walk"
  tab.click("Undo")
  expect cards_in(tab) == starting_cards
  tab.click("Redo")
  expect cards_in(tab) == "Lower plow, Walk"
}

test "each farm keeps its own routine, through a reload, and Undo stays with it" {
  tab = open_tab("/")
  tab.click("Add Back up")
  tab.click("Farm 2: The Balks")
  expect tab.is_disabled("Undo") and tab.is_visible("3 cards")
  tab.type("Ground for Until, line 2", "no furrow")
  tab.type("Direction for Until, line 2", "ahead left")
  tab.reload()
  expect tab.value("Ground for Until, line 2") == "no furrow"
  expect tab.value("Direction for Until, line 2") == "ahead_left"
  tab.click("Farm 1: There and Back")
  expect cards_in(tab) == "Lower plow, Until, Walk, End, Back up"
}

test "a card can be dragged, but an End can't be dragged above its block" {
  tab = open_tab("/")
  tab.drag(css(".title", text: "End"), css(".title", text: "Lower plow"))
  expect tab.is_visible("That can’t go there. A block has to begin above its End.")
  tab.drag(css(".title", text: "Until"), css(".toolbar h3"))
  expect cards_in(tab) == "Until, Walk, End, Lower plow"
}

test "a block that's dropped among its own cards is refused for that reason" {
  tab = open_tab("/")
  tab.drag(css(".title", text: "Until"), css(".title", text: "Walk"))
  expect tab.is_visible("That can’t go there. A block can’t go inside itself.")
  expect cards_in(tab) == starting_cards
}

// Moves a line by the keys, until it has the number `to`.
fn move_line(tab: BrowserTab, from: Int, to: Int) {
  tab.press_in(css("li:has([aria-label$=', line {from}']) [aria-label^='Move ']"), "space")
  for _ in 0..(to - from).abs() {
    tab.press(if to > from { "down" } else { "up" })
  }

  tab.press("space")
}

const overlap = "That can’t go there. Blocks can’t overlap."

test "an End can't be dropped inside another block, but may pass a whole one" {
  tab = open_tab("/?farm=balks&orders=repeat+walk+end+if.hedge.left+left+back+end")
  move_line(tab, 3, 5)
  expect tab.is_visible(overlap)
  expect cards_in(tab) == "Repeat, Walk, End, If, Turn left, Back up, End"

  // The link is the only step to undo.
  tab.click("Undo")
  expect cards_in(tab) == starting_cards and tab.is_disabled("Undo")
  tab.click("Redo")
  move_line(tab, 3, 7)
  expect cards_in(tab) == "Repeat, Walk, If, Turn left, Back up, End, End"
}

test "an End can't leave the block that its own is in" {
  tab = open_tab("/?farm=balks&orders=repeat+if.hedge.left+left+end+walk+end+lift")
  move_line(tab, 4, 7)
  expect tab.is_visible(overlap)
  expect cards_in(tab) == "Repeat, If, Turn left, End, Walk, End, Lift plow"
}

test "wherever the keys put a card, a refusal gives the true reason, and no other move gives one" {
  set_time_limit(2m)
  (from, to) = (each(1..=5), each(1..=5))
  tab = open_tab("/?farm=balks&orders=repeat+if.hedge.left+walk+end+end")
  move_line(tab, from, to)

  other_end = 6 - from
  expect tab.is_visible("That can’t go there. A block has to begin above its End.")
    == (to <= other_end < from)
  expect tab.is_visible("That can’t go there. A block can’t go inside itself.")
    == (from < to < other_end)

  // The inner End can't pass the outer, and the outer can't pass the inner to enter its block.
  expect tab.is_visible(overlap) == ((from, to) == (4, 5) or (from == 5 and 3 <= to <= 4))
}

test "a full routine says so" {
  tab = open_tab("/")
  for _ in 0..29 { tab.click("Add Repeat") }
  expect tab.count(css(".line")) == 60
  expect tab.is_visible("There’s no room: a routine can have 60 lines.")
}

test "two tabs share a routine, and neither can undo the other's work" {
  (one, other) = (open_tab("/"), open_tab("/"))
  one.click("Add Back up")
  other.click("Add Lift plow")
  expect cards_in(one) == "Lower plow, Until, Walk, End, Back up, Lift plow"
  expect one.is_disabled("Undo")
}

test "a cleared routine can be brought back after another tab has worked on a different farm" {
  (one, other) = (open_tab("/"), open_tab("/"))
  one.click("Add Back up")
  one.click("Clear the routine")
  other.click("Farm 2: The Balks")
  other.click("Add Walk")
  one.press("ctrl+z")
  expect cards_in(one) == "Lower plow, Until, Walk, End, Back up"
}

test "the game can still be played when nothing can be saved" {
  tab = open_tab("/")
  tab.set_storage_full(true)
  tab.click("Add Back up")
  expect cards_in(tab) == "Lower plow, Until, Walk, End, Back up"
}

test "every choice on a card gives the check that its words describe" {
  // From the gate of Great Flat there's hedge to the north, stubble to the east and grass south.
  tab = open_tab("/?farm=broad-acre&orders=if.no.furrow.ahead+end")
  for (ground, look, answer) in [
    ("hedge", "on the left", true),
    ("hedge", "ahead left", true),
    ("no hedge", "ahead", true),
    ("stubble", "ahead right", true),
    ("stubble", "on the right", false),
    ("no grass", "on the right", false),
    ("puddle", "ahead", false),
    ("no puddle", "on the left", true),
  ] {
    tab.type("Ground for If, line 1", ground)
    tab.type("Direction for If, line 1", look)
    tab.click("Step")
    expect tab.is_visible("Line 1: “{ground} {look}” is {answer}.")
  }
}

test "cards are indented by the blocks that they're inside" {
  tab = open_tab("/?farm=balks&orders=repeat+if.hedge.left+walk+end+end+lift")
  depths = List.filled_by(6, at => {
    style = tab.attribute(css(".line:has([aria-label$=', line {at + 1}'])"), "style") else ""
    style.replace(" ", "").split(';').list().filter_map(it => it.strip_prefix("--depth:")).join("")
  })

  expect depths == ["0", "1", "2", "1", "0", "0"]
}

test "a change that changes nothing leaves nothing to undo" {
  tab = open_tab("/")
  borrow(tab)
  borrow(tab)
  tab.press("ctrl+z")
  expect tab.is_visible("3 cards") and tab.is_disabled("Undo")
  tab.press("ctrl+shift+z")
  expect tab.is_visible("7 cards")
}

test "once the card that new ones went under is undone, they go at the bottom" {
  tab = open_tab("/")
  tab.press_in("Add cards under Lower plow, line 1", "enter")
  tab.click("Add Back up")
  tab.click("Undo")
  tab.click("Redo")
  tab.click("Add Lift plow")
  expect cards_in(tab) == "Lower plow, Back up, Until, Walk, End, Lift plow"
}

test "each handle is level with its card, even above the place where new cards go" {
  tab = open_tab("/?farm=balks&orders=repeat+until.no.stubble.ahead_right+walk+end+end")
  tab.resize(each(320, 1280), 800)
  for line_number in [2, 3, 5] {
    tab.click(css(".line:has([aria-label$=', line {line_number}']) .title"))
    cards = tab.bounding_boxes(css(".line .order-card"))
    handles = tab.bounding_boxes(css(".routine [aria-label^='Move ']"))
    for at, card in cards {
      expect (handles[at].y + handles[at].height / 2.0 - card.y - card.height / 2.0).abs() < 1.0
    }
  }
}
