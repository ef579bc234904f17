import test_tabs { BrowserTab, css, open_tab }
import ./helpers {
  both_strips, bring_back, cards_in, copy_of, crops_in, drawn_id, go_to_mine, heading, make_farm,
  my_farms_in, open_marked_farm, open_on, ribbons_in, set_marks_with,
}

with test_tabs

const too_many = "You have 20 farms. Delete one first."

test "a new farm has the land and years of the one that it was made on, and nothing else" {
  tab = open_tab("/")
  tab.click("Make a farm")
  tab.click("Cancel")
  expect my_farms_in(tab).is_empty() and tab.stored_keys(:local).is_empty()

  for label in ["Harvest", "Make a farm", "Done"] { tab.click(label) }
  expect heading(tab) == "My farm2 years" and cards_in(tab) == "" and tab.is_visible("The plan")
  expect tab.texts(css(".field-name")) == ["First field", "Second field", "Third field"]
  expect tab.is_visible("No marks yet.") and not tab.is_visible("Ask the old plowman")
  for label in ["Add Lower plow", "Add Until", "Add Walk", "Harvest"] { tab.click(label) }
  expect crops_in(tab) == ["50%", "60%", "45%"]

  tab.reload()
  expect heading(tab) == "My farm2 years" and tab.is_visible("3 cards")
  expect tab.texts(css("nav [aria-current]")) == ["My farms"]
  tab.click("Farm 1: There and Back")
  expect heading(tab) == "There and Back2 years" and tab.is_visible("Ask the old plowman")
}

test "two tabs that draw at the same time keep both farms" {
  (one, other) = (open_tab("/"), open_tab("/"))
  other.click("Make a farm")
  other.type("Name", "South")
  make_farm(one, "North")
  other.click("Done")
  expect my_farms_in(one) == ["North", "South"]
  for (tab, name) in [(one, "North"), (other, "South")] {
    tab.reload()
    expect my_farms_in(tab) == ["North", "South"] and heading(tab) == "{name}2 years"
  }

  other.click("Add Walk")
  expect cards_in(one) == ""
  go_to_mine(one, "South")
  expect cards_in(one) == "Walk"
}

test "there can be 20 farms, and no more" {
  tab = open_on(List.filled(19, copy_of(1)))
  make_farm(tab, "Last")
  tab.click("Make a farm")
  expect tab.is_visible(too_many) and not tab.is_visible("Done")
  expect my_farms_in(tab).size == 20 and my_farms_in(tab).last() == "Last"
}

test "Done keeps the drawing if another tab has taken the last place" {
  tab = open_on(List.filled(19, copy_of(1)))
  tab.click("Make a farm")
  tab.store(:local, drawn_id(19), json.encode(copy_of(2)), is_heard: false)
  tab.click("Done")
  expect tab.is_visible(too_many) and tab.is_visible("Done") and tab.stored_keys(:local).size == 20
}

test "Done keeps the drawing while storage is full" {
  tab = open_tab("/")
  tab.set_storage_full(true)
  make_farm(tab, "North")
  expect tab.is_visible("This browser couldn’t save the farm.")
  tab.set_storage_full(false)
  tab.click("Done")
  expect my_farms_in(tab) == ["North"]
}

test "Done refuses a name or a lease that's out of range, and says why" {
  tab = open_tab("/")
  tab.click("Make a farm")
  for name in ["  ", "x".repeat(31)] {
    tab.type("Name", name)
    tab.click("Done")
    expect tab.is_visible("The name has to have 1 to 30 characters.")
  }

  tab.type("Name", " North ")
  for years in ["2.5", "0", "9", "", "two"] {
    tab.type("Years", years)
    tab.click("Done")
    expect tab.is_visible("The lease has to be 1 to 8 years.")
  }

  tab.type("Years", "1")
  expect not tab.is_visible("The lease has to be 1 to 8 years.")
  tab.click("Done")
  expect heading(tab) == "North1 year"
}

test "a drawn farm's damaged routine is told of by the farm's name" {
  tab = open_on([copy_of(1, name: "North")])
  tab.store(:local, "ox.routines", "\{\"routines\":\{\"{drawn_id(0)}\":7\}\}")
  tab.reload()
  expect tab.is_visible("Your routine for North couldn’t be read.")
}

fn all_stored(tab: BrowserTab) -> List<(Text, Text?)> {
  tab.stored_keys(:local).map(key => (key, tab.stored(:local, key)))
}

test "a farm that's made, played, redrawn and deleted leaves no trace, and changes no other" {
  set_time_limit(2m)
  tab = open_marked_farm()
  for label in ["Add Walk", "Clear the routine", "Farm 2: The Balks", "Add Walk"] {
    tab.click(label)
  }

  before = all_stored(tab)

  go_to_mine(tab, "My farm")
  make_farm(tab, "South")
  tab.click("Redraw")
  tab.type("Years", "1")
  for label in ["Done", "Add Walk", "Clear the routine"] { tab.click(label) }
  set_marks_with(tab, both_strips)
  for label in ["Delete", "Cancel"] { tab.click(label) }
  expect heading(tab) == "South1 year" and ribbons_in(tab) == 3
  expect tab.is_visible(bring_back)

  for label in ["Delete", "Delete it"] { tab.click(label) }
  expect heading(tab) == "There and Back2 years" and all_stored(tab) == before
  expect not tab.is_visible("Delete") and not tab.is_visible("Redraw")

  make_farm(tab, "South")
  expect cards_in(tab) == "" and not tab.is_visible(bring_back)
  tab.click("My farms")
  expect tab.count(css("[aria-checked=true] .won")) == 0 and tab.count(css(".farm-list .won")) == 3
}

test "a tab whose farm is deleted in another goes to farm 1, and keeps what's on its board" {
  (tab, other) = (open_on([copy_of(8, name: "North")]), open_tab("/"))
  for label in ["Harvest", "Redraw"] { tab.click(label) }
  go_to_mine(other, "North")
  for label in ["Delete", "Delete it"] { other.click(label) }
  expect heading(tab) == "There and Back2 years"
  tab.click("Done")
  expect heading(tab) == "North8 years" and my_farms_in(other) == ["North"]
}

const unread = "One of your farms couldn’t be read."

test "however a drawing is damaged, only its farm is lost, and the page says so once" {
  set_time_limit(2m)
  tab = open_on([copy_of(1, name: "South"), copy_of(1, name: "North")])
  tab.click("Add Walk")
  whole = tab.stored(:local, drawn_id(1)) else ""
  for damaged in [
    "",
    whole.first_bytes(300),
    whole.replace(">", "."),
    whole.replace(`"years":2`, `"years":0`),
    whole.replace(`"plowman":""`, `"plowman":"repeat"`),
  ] {
    tab.store(:local, drawn_id(1), damaged)
    tab.reload()
    expect tab.is_visible(unread) and cards_in(tab) == "Walk"
    tab.reload()
    expect not tab.is_visible(unread) and my_farms_in(tab) == ["South"]
    expect tab.stored(:local, "{drawn_id(1)}.unread") == damaged
  }
}

test "a damaged drawing stays put until there's room to set it aside" {
  tab = open_on([copy_of(1)])
  tab.store(:local, drawn_id(0), "junk")
  tab.set_storage_full(true)
  tab.reload()
  expect heading(tab) == "There and Back2 years" and tab.stored(:local, drawn_id(0)) == "junk"
  tab.set_storage_full(false)
  make_farm(tab, "North")
  expect tab.is_visible(unread) and tab.count(css("[data-kind]")) == 1
  expect tab.stored(:local, "{drawn_id(0)}.unread") == "junk"
}
