import test_tabs { BrowserTab, css, open_tab }
import ./helpers {
  borrow, both_strips, crops_in, every_strip_if_dry, ledger_in, link_to, missed_in, ribbons_in,
  solve_the_first_farm, verdict_in,
}

with test_tabs

test "half a job leaves the rent short, and the map and the ledger show what was missed" {
  tab = open_tab("/")
  tab.click("Harvest")
  expect ledger_in(tab) == [
    "Home Piece | 50% | 36 of 72 | 9 | 0 | 0 | 0",
    "The Pightle | 60% | 24 of 40 | 4 | 0 | 0 | 0",
    "Long Tongue | 45% | 40 of 88 | 12 | 0 | 0 | 0",
  ]
  expect verdict_in(tab)
    == "The rent is short. Long Tongue gave 45%, and every field has to give 90%."
  expect crops_in(tab) == ["50%", "60%", "45%"]
  expect tab.count(css(".big-map .missed")) == 9 and tab.count(css(".big-map .ear")) == 36
  expect ribbons_in(tab) == 0 and not tab.is_visible("Next farm")
  expect tab.count(css(".verdict")) == 1 and tab.count(css(".verdict.paid")) == 0
}

test "the years add up, into thin soil and then puddles" {
  // In Great Flat, three strips of ten are plowed and lose a unit a year. At a depth of 1 they're
  // below the headland. In Stair Field he only plows the first, which drains to the hedge.
  tab = open_tab("/")
  tab.click("Farm 4: Broad Acre")
  tab.click("Harvest of year 2")
  expect ledger_in(tab)[0] == "Great Flat | 25% | 60 of 240 | 30 | 30 | 0 | 0"
  expect tab.texts(css(".years strong")) == ["16%", "11%", "·", "·"]
  expect tab.count(css(".verdict")) == 0
  tab.click("Harvest of year 3")
  expect ledger_in(tab)[0] == "Great Flat | 4% | 10 of 240 | 30 | 30 | 20 | 0"
}

test "backing over the crop shows as trampling" {
  tab = open_tab("/")
  tab.click("Add Back up")
  tab.click("Add Back up")
  tab.click("Harvest")
  expect ledger_in(tab)[0] == "Home Piece | 47% | 34 of 72 | 9 | 0 | 0 | 2"
  expect tab.count(css(".big-map .hoofprints")) == 2
}

test "ribbons are won at the last harvest, and are kept" {
  tab = open_tab("/")
  solve_the_first_farm(tab)
  tab.click("Harvest of year 1")
  expect ribbons_in(tab) == 0
  tab.click("Harvest")
  expect verdict_in(tab) == "All three ribbons! A prize crop in every field, with 7 cards."

  tab.click("Add Lift plow")
  tab.click("Harvest")
  tab.reload()
  expect ribbons_in(tab) == 3 and tab.count(css(".pips .won")) == 3
}

test "a long routine wins the prize but not the last ribbon, and opens the way on" {
  tab = open_tab("/")
  solve_the_first_farm(tab)
  tab.click("Add Lower plow")
  tab.click("Harvest")
  expect verdict_in(tab) == "A prize crop! It took 8 cards. Can you do it in 7?"
  expect ribbons_in(tab) == 2
  tab.click("Next farm")
  expect tab.has_text(css(".brief"), "The Balks") and ribbons_in(tab) == 0
  expect tab.count(css(".verdict")) == 0 and ledger_in(tab).is_empty()
}

test "the goals and the verdict give the rent and the prize, which differ" {
  tab = open_tab("/")
  tab.click("Farm 7: The Gores")
  expect tab.texts(css(".goals small"))
    == ["75% in each field", "88% in each field", "the prize in 12 cards"]
  borrow(tab)
  tab.click("Harvest")
  expect verdict_in(tab) == "The rent is paid. Slant Acre gave 83%, and the prize takes 88%."
  expect ribbons_in(tab) == 1
}

test "a year's figures aren't shown until it has been reaped" {
  tab = open_tab("/")
  tab.click("Step")
  expect ledger_in(tab).is_empty() and tab.texts(css(".years strong")) == ["·", "·"]
  tab.click("Harvest of year 1")
  tab.click("Step")
  expect tab.texts(css(".ledger thead th"))[0] == "Year 1"
  expect tab.texts(css(".years strong")) == ["45%", "·"]
}

// Both strips of the first farm are plowed, and then he shuffles about on the last three squares.
// They're trampled once, twice and once, which costs each field four sheaves.
const shuffle = link_to("there-and-back", "{both_strips} lift back back walk walk")

test "a square that's trampled twice loses two sheaves, and is counted and marked once" {
  tab = open_tab(shuffle)
  tab.click("Harvest")
  expect ledger_in(tab) == [
    "Home Piece | 94% | 68 of 72 | 0 | 0 | 0 | 3",
    "The Pightle | 90% | 36 of 40 | 0 | 0 | 0 | 3",
    "Long Tongue | 95% | 84 of 88 | 0 | 0 | 0 | 3",
  ]
  expect tab.count(css(".big-map .hoofprints")) == 3
}

test "a crop is marked in red just when it's under the rent" {
  // The rent is 90% and the prize 100%.
  tab = open_tab(shuffle)
  tab.click("Harvest")
  expect crops_in(tab) == ["94%", "90%", "95%"] and ribbons_in(tab) == 1
  expect tab.count(css(":is(.ledger, .fields) .danger")) == 0

  tab.click("Add Back up")
  tab.click("Harvest")
  expect crops_in(tab) == ["93%", "87%", "94%"]
  expect tab.texts(css(".ledger .danger")) == ["87%"]
  expect tab.texts(css(".field-crop.danger")) == ["87%"]
}

test "the row of years gives the poorest field's crop, whichever field that is" {
  tab = open_tab(shuffle)
  tab.click("Harvest")
  expect tab.texts(css(".years strong")) == ["90%", "90%"]

  // Stair Field is the poorest for two years, and then Great Flat floods.
  tab.click("Farm 4: Broad Acre")
  tab.click("Harvest of year 3")
  expect crops_in(tab) == ["4%", "6%", "5%"]
  expect tab.texts(css(".years strong")) == ["16%", "11%", "4%", "·"]
}

test "a year's label gives its crop, once that's shown" {
  tab = open_tab("/")
  first_year = css(".years button:first-child")
  expect tab.name_of(first_year) == "Harvest of year 1"
  tab.click("Harvest")
  expect tab.name_of(first_year) == "Harvest of year 1, 45%"
}

// Each run of digits, as in ["1", "45"] for "Year 1, 45%".
fn figures_in(text: Str) -> List<Text> {
  var figures: List<Text> = [""]
  for c in text.chars {
    if c.is_digit() { figures[figures.size - 1].push_char(c) } else { figures.push("") }
  }

  figures.filter(it => not it.is_empty())
}

test "every button's label has just the figures that it shows, as the years go by" {
  set_time_limit(2m)
  tab = open_tab("/")
  tab.click("Farm 4: Broad Acre")
  for year in 0..=4 {
    if year > 0 { tab.click(css(".years button:nth-child({year})")) }
    for shown in tab.texts(css("button")).filter(it => not figures_in(it).is_empty()) {
      expect figures_in(tab.name_of(css("button", text: shown))) == figures_in(shown)
    }
  }
}

test "there's no puddle on the hedge, and a puddle test counts as one card" {
  tab = open_tab("/?farm=there-and-back&orders=until.puddle.ahead+walk+end")
  for name in ["Home Piece", "The Pightle", "Long Tongue"] {
    tab.click(css(".field-name", text: name))
    expect tab.is_visible("He stops at line 2, because the hedge is in the way.")
  }

  tab.visit(link_to("there-and-back", "if.no.puddle.ahead_right {both_strips} end"))
  for label in ["Use it", "Harvest"] { tab.click(label) }
  expect crops_in(tab) == ["100%", "100%", "100%"]
  expect tab.is_visible("8 cards") and ribbons_in(tab) == 2
}

test "a year's button goes to its harvest, though that year is longer than the one on show" {
  tab = open_tab(link_to("old-ridges", every_strip_if_dry))
  tab.click("Harvest")
  expect crops_in(tab) == ["62%", "55%", "57%"] and tab.is_visible("Harvest 3 of 3")
  tab.click("Harvest of year 1, 10%")
  expect crops_in(tab) == ["25%", "10%", "15%"] and tab.is_visible("Harvest 1 of 3")
  tab.click("Harvest of year 2, 55%")
  expect crops_in(tab) == ["62%", "55%", "57%"] and tab.is_visible("Harvest 2 of 3")
  expect tab.value("Time of year") == tab.attribute("Time of year", "max")
}

test "he stops short of the puddle that he made the year before" {
  tab = open_tab(link_to("broad-acre", "walk right if.no.puddle.ahead lower walk end"))
  for year in 1..=4 {
    tab.click("Harvest of year {year}")
    figures = tab.texts(css(".ledger tbody tr:first-child > *"))
    expect figures[2] == (if year == 1 { "1 of 240" } else { "0 of 240" }) and figures[5] == "1"
    expect tab.has_text(css(".soil-total"), "264 units of soil")

    // Column 4 of row 4, counted from 1.
    expect tab.count(css(".big-map .furrow")) == Int(year == 1)
    expect tab.count(css(".big-map .furrow[transform='translate(120 120)']")) == Int(year == 1)
  }
}

test "an ox who goes to and fro until dusk wears out one square, and misses the rest" {
  dusk = "He stops at dusk, after 400 orders."
  tab = open_tab(link_to("there-and-back", "lower repeat walk back end"))
  expect tab.is_visible("The plan") and tab.is_visible(dusk)
  tab.click("Harvest")
  expect tab.is_visible("Harvest 2 of 2") and tab.is_visible(dusk)
  expect ledger_in(tab) == [
    "Home Piece | 0% | 0 of 72 | 17 | 1 | 1 | 1",
    "The Pightle | 0% | 0 of 40 | 9 | 1 | 0 | 1",
    "Long Tongue | 0% | 0 of 88 | 21 | 1 | 0 | 1",
  ]
  expect tab.is_visible("176 units of soil, 102 of them on the cropland.")
}

test "with no cards, every square is missed, and the verdict names the first field" {
  tab = open_tab("/")
  for label in ["Farm 5: The Deep Side", "Harvest"] { tab.click(label) }
  expect tab.is_visible("Harvest 5 of 5")
  expect missed_in(tab) == ["36", "35", "63"]
  expect verdict_in(tab) == "The rent is short. The Slip gave 0%, and every field has to give 90%."
}
