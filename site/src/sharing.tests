import test_tabs { css, open_tab }

with test_tabs

const link = "/?farm=balks&orders=repeat+if.no.hedge.ahead+walk+end+end"

test "a copied link opens the same farm and routine for a friend" {
  tab = open_tab("/")
  tab.click("Farm 2: The Balks")
  tab.click("Add Turn left")
  tab.click("Copy a link to this routine")
  copied = tab.copied() else ""
  query = copied.cut('?').1 else ""
  expect query == "farm=balks&orders=lower+until.grass.ahead+walk+end+left"

  friend = open_tab("/?{query}", browser: "friend")
  expect friend.has_text(css(".brief"), "The Balks")
  expect friend.texts(css(".line .title")) == ["Lower plow", "Until", "Walk", "End", "Turn left"]
  expect not friend.address().contains("farm")
}

test "a link asks before it replaces the player's own work" {
  tab = open_tab("/")
  tab.click("Farm 2: The Balks")
  tab.click("Clear the routine")
  tab.visit(link)
  tab.click("Cancel")
  expect tab.is_visible("0 cards")
  tab.visit(link)
  tab.click("Use it")
  expect tab.texts(css(".line .title")) == ["Repeat", "If", "Walk", "End", "End"]
}

test "a damaged link changes nothing" {
  tab = open_tab(each("/?farm=balks&orders=repeat+walk", "/?farm=moon&orders=walk"))
  expect tab.is_visible("That link doesn’t hold a routine that the ox can read.")
  expect tab.has_text(css(".brief"), "There and Back") and tab.is_visible("3 cards")
}

test "a link that has lost its cards doesn't empty the farm's routine" {
  tab = open_tab(each("/?farm=balks", "/?farm=balks&amp;orders=walk"))
  expect tab.has_text(css(".brief"), "The Balks") and tab.is_visible("3 cards")
  expect tab.is_visible("That link holds no cards, so the routine wasn’t changed.")
}

test "wherever a link is cut short, it says what's wrong and offers nothing for the player's work" {
  set_time_limit(2m)

  // This is all one block, so no part of it is a routine by itself.
  whole = "/?farm=balks&orders=repeat+walk+end"
  tab = open_tab("/?farm=balks&orders=lift")
  for size in "/?farm=".size..whole.size {
    tab.visit(whole.first_bytes(size))
    expect not tab.is_visible("Use it") and tab.has_text(css("body"), "That link")
    expect tab.texts(css(".line .title")) == ["Lift plow"]
  }

  tab.visit(whole)
  expect tab.is_visible("Use it")
}

test "a link asks even if only a check differs, and not if the routine is the same" {
  tab = open_tab(link)
  tab.visit(link)
  expect not tab.is_visible("Use it")
  tab.visit(link.replace("no.hedge", "hedge"))
  expect tab.is_visible("Use it")
  tab.click("Cancel")
  expect tab.value("Ground for If, line 2") == "no hedge"
}

test "a link can hold 60 lines, and no more" {
  expect open_tab("/?farm=balks&orders={"walk+".repeat(60)}").is_visible("60 cards")
  tab = open_tab("/?farm=balks&orders={"walk+".repeat(61)}", browser: "friend")
  expect tab.is_visible("That link doesn’t hold a routine that the ox can read.")
}
