import test_tabs { css, open_tab }
import ./helpers {
  both_strips, bring_back, cards_in, copy_of, crops_in, drawn_id, heading, land_in, link_from,
  link_to_dip, marks_in, my_farms_in, open_marked_farm, open_on, puddled_in, ribbons_in, routine_of,
  starting_cards,
}

with test_tabs

const link = "/?farm=balks&orders=repeat+if.no.hedge.ahead+walk+end+end"

test "a copied link opens the same farm and routine for a friend" {
  tab = open_tab("/")
  tab.click("Farm 2: The Balks")
  tab.click("Add Turn left")
  sent = link_from(tab, "Copy a link to this routine")
  expect sent == "/?farm=balks&orders=lower+until.grass.ahead+walk+end+left"

  friend = open_tab(sent, browser: "friend")
  expect friend.has_text(css(".brief"), "The Balks")
  expect cards_in(friend) == "Lower plow, Until, Walk, End, Turn left"
  expect not friend.address().contains("farm")
}

test "a link asks before it replaces the player's own work" {
  tab = open_tab("/")
  tab.click("Farm 2: The Balks")
  tab.click("Clear the routine")
  tab.visit(link)
  tab.click("Cancel")
  expect tab.is_visible("0 cards")
  tab.visit(link)
  tab.click("Use it")
  expect cards_in(tab) == "Repeat, If, Walk, End, End"
}

test "a damaged link changes nothing" {
  tab = open_tab(each("/?farm=balks&orders=repeat+walk", "/?farm=moon&orders=walk"))
  expect tab.is_visible("That link doesn’t hold a routine that the ox can read.")
  expect tab.has_text(css(".brief"), "There and Back") and tab.is_visible("3 cards")
}

test "a link that has lost its cards doesn't empty the farm's routine" {
  tab = open_tab(each("/?farm=balks", "/?farm=balks&amp;orders=walk"))
  expect tab.has_text(css(".brief"), "The Balks") and tab.is_visible("3 cards")
  expect tab.is_visible("That link holds no cards, so the routine wasn’t changed.")
}

test "wherever a link is cut short, it says what's wrong and offers nothing for the player's work" {
  set_time_limit(2m)

  // This is all one block, so no part of it is a routine by itself.
  whole = "/?farm=balks&orders=repeat+walk+end"
  tab = open_tab("/?farm=balks&orders=lift")
  for size in "/?farm=".size..whole.size {
    tab.visit(whole.first_bytes(size))
    expect not tab.is_visible("Use it") and tab.has_text(css("body"), "That link")
    expect cards_in(tab) == "Lift plow"
  }

  tab.visit(whole)
  expect tab.is_visible("Use it")
}

test "a link asks even if only a check differs, and not if the routine is the same" {
  tab = open_tab(link)
  tab.visit(link)
  expect not tab.is_visible("Use it")
  tab.visit(link.replace("no.hedge", "hedge"))
  expect tab.is_visible("Use it")
  tab.click("Cancel")
  expect tab.value("Ground for If, line 2") == "no hedge"
}

test "a link can hold 60 lines, and no more" {
  expect open_tab("/?farm=balks&orders={"walk+".repeat(60)}").is_visible("60 cards")
  tab = open_tab("/?farm=balks&orders={"walk+".repeat(61)}", browser: "friend")
  expect tab.is_visible("That link doesn’t hold a routine that the ox can read.")
}

test "a drawn farm's link gives a friend that farm, once" {
  set_time_limit(2m)
  (tab, name) = (open_marked_farm(), "<b>Ox & Co</b> + 100% é")
  tab.click("Redraw")
  tab.type("Name", name)
  tab.click("Done")
  sent = link_from(tab, "Share this farm")

  friend = open_tab(sent, browser: "friend")
  expect heading(friend) == "{name}2 years" and friend.count(css("[data-kind]")) == 0
  expect marks_in(friend) == "90%, 100%, 7 cards" and land_in(friend) == land_in(tab)
  expect cards_in(friend) == ""
    and ribbons_in(friend) == 0
    and not friend.address().contains("drawn")
  friend.click("Ask the old plowman")
  expect friend.has_text(css("dialog"), "wins all three ribbons")
  friend.click("Borrow his routine")
  expect cards_in(friend) == cards_in(tab)

  for label in ["Clear the routine", "Add Walk", "Farm 2: The Balks"] { friend.click(label) }
  friend.visit(sent)
  expect my_farms_in(friend) == [name] and cards_in(friend) == "Walk"
}

test "Share sends a drawn farm, and then offers the routine" {
  set_time_limit(2m)
  tab = open_marked_farm()
  friend = open_tab(link_from(tab, "Share this farm"), browser: "friend")
  friend.click("Add Walk")
  tab.click("Add Lift plow")
  sent = link_from(tab, "Copy a link to this routine")

  friend.visit(sent)
  friend.click("Use it")
  expect my_farms_in(friend).size == 1 and friend.is_visible("8 cards")
  friend.click(bring_back)
  expect cards_in(friend) == "Walk"

  third = open_tab(sent, browser: "third")
  third.click("Harvest")
  expect third.is_visible("8 cards") and ribbons_in(third) == 2
}

test "a farm's link is written just as it's read, and each button says what it has copied" {
  tab = open_tab(link_to_dip())
  expect heading(tab) == "Dip1 year" and marks_in(tab) == "40%, 50%, 2 cards"
  expect link_from(tab, "Share this farm") == link_to_dip()
  expect tab.is_visible("A link to this farm is on your clipboard.")

  for label in ["Farm 1: There and Back", "Copy a link to this routine"] { tab.click(label) }
  expect tab.is_visible("A link to this routine is on your clipboard.")
}

test "a link with both kinds of farm opens the drawn one, and a link with neither does nothing" {
  tab = open_tab("{link_to_dip()}&farm=balks&orders=lift+walk")
  if each(false, true) { tab.visit("/?orders=walk") }
  expect heading(tab) == "Dip1 year" and cards_in(tab) == "Lift plow, Walk"
  expect tab.count(css("dialog, [data-kind]")) == 0
  tab.click("Farm 2: The Balks")
  expect cards_in(tab) == starting_cards
}

test "while storage is full, a drawn farm's link says so, and its routine lands on no other farm" {
  tab = open_tab("/")
  tab.set_storage_full(true)
  tab.visit("{link_to_dip()}&orders=walk")
  expect tab.is_visible("This browser couldn’t save the farm.")
  expect heading(tab) == "There and Back2 years" and cards_in(tab) == starting_cards
  tab.click("My farms")
  expect tab.texts(css(".farm-list [role^=menuitem]")) == ["None yet. Try “Make a farm”."]
}

test "a link whose farm is cut short changes nothing" {
  packed = copy_of(1).with_plowman(routine_of(both_strips)).packed()
  tab = open_tab("/")
  for size in [0, packed.size / 2, packed.size - 1] {
    for rest in ["", "&orders=walk"] {
      tab.visit("/?drawn={packed.first_bytes(size)}{rest}")
      expect tab.is_visible("That link doesn’t hold a farm that the ox can read.")
      expect heading(tab) == "There and Back2 years" and tab.stored_keys(:local).is_empty()
    }
  }
}

test "a whole farm is added even if the routine after it is damaged or empty" {
  (orders, message) = each(
    ("repeat+walk", "That link doesn’t hold a routine that the ox can read."),
    ("", "That link holds no cards, so the routine wasn’t changed."),
  )
  tab = open_tab("/?drawn={copy_of(1).packed()}&orders={orders}")
  expect tab.is_visible(message) and heading(tab) == "My farm2 years" and cards_in(tab) == ""
}

test "a farm that differs only in its plowman's routine is added beside the other" {
  tab = open_on([copy_of(1)])
  before = tab.stored(:local, drawn_id(0))
  tab.visit("/?drawn={copy_of(1).with_plowman(routine_of(both_strips)).packed()}")
  expect my_farms_in(tab) == ["My farm", "My farm"] and marks_in(tab) == "90%, 100%, 7 cards"
  expect tab.stored(:local, drawn_id(0)) == before
}

test "with 20 farms, a link to a new one is refused, and a link to one of them opens it" {
  tab = open_on(List.filled_by(20, i => copy_of(1, name: "Farm ({i})")))
  tab.visit("/?drawn={copy_of(1).packed()}&orders=walk")
  expect tab.is_visible("You have 20 farms. Delete one first.") and cards_in(tab) == ""
  tab.visit("/?drawn={copy_of(1, name: "Farm (12)").packed()}")
  expect heading(tab) == "Farm (12)2 years" and tab.stored_keys(:local).size == 20
}

test "a routine that's offered for a farm doesn't land on another if that one is deleted" {
  tab = open_on([copy_of(1)])
  tab.click("Add Walk")
  tab.visit("/?drawn={copy_of(1).packed()}&orders=lift")
  tab.store(:local, drawn_id(0), none)
  tab.click("Use it")
  expect heading(tab) == "There and Back2 years" and tab.is_visible("3 cards")
}

test "a puddle test that's built from the menus is saved, followed and shared" {
  set_time_limit(2m)
  tab = open_tab("/")
  tab.click("Farm 6: Grandfather’s Ridges")
  for label in ["Clear the routine", "Add Lower plow", "Add Until", "Add Walk"] { tab.click(label) }
  tab.type("Ground for Until, line 2", "no puddle")
  tab.type("Direction for Until, line 2", "ahead right")
  tab.reload()
  expect cards_in(tab) == starting_cards and tab.is_visible("3 cards")

  tab.click("Harvest of year 1")
  expect crops_in(tab) == ["25%", "10%", "15%"]
  expect puddled_in(tab) == ["12", "24", "25"]
  for year in [2, 3] {
    tab.click("Harvest of year {year}")
    expect crops_in(tab) == ["0%", "0%", "0%"]
    expect tab.count(css("[role=tab] .ox[transform='translate(40.0 40.0) rotate(0)']")) == 3
  }

  sent = link_from(tab, "Copy a link to this routine")
  expect sent == "/?farm=old-ridges&orders=lower+until.no.puddle.ahead_right+walk+end"
  friend = open_tab(sent, browser: "friend")
  expect cards_in(friend) == cards_in(tab)
  expect friend.value("Ground for Until, line 2") == "no puddle"
  expect friend.value("Direction for Until, line 2") == "ahead_right"
}
