import codec
import json
import random
import test_tabs { BoundingBox, BrowserTab, css, open_blank_tab }
import ./drawing { Draft, Drawing }
import ./farms
import ./field { Field }
import ./grid { Heading, Spot }
import ./notation
import ./plan { Plot }
import ./routine { Card, Routine }
import ./saves { Saved }
import ./words

// Makes a plot from its rows, and puts a hedge round them.
pub fn plot_of(rows: [Str]) -> Plot {
  Plot.read("#\n" + rows.map(row => "#{row}").join("\n")) else panic("the plan is faulty")
}

pub fn spot(column: grid.Column, row: grid.Row) -> Spot { Spot { column, row } }

// The depths of all that isn't hedge, with a space between the rows.
pub fn depths(field: Field) -> Text {
  field.squares.chunks(grid.columns)
    .map(row => row.filter(it => it.ground != :hedge).map(it => "{it.depth}").join(""))
    .filter(row => not row.is_empty())
    .join(" ")
}

pub fn routine_of(text: Str) -> Routine { notation.read(text) else panic("the routine is faulty") }

// Builds a routine from generated cards, each of which goes in at a generated place.
pub fn routine_from(picks: [(u8, Card)]) -> Routine {
  var built = Routine.empty()
  for (place, card) in picks {
    if built.with_card(Int(place) % (built.lines.size + 1), card) is some(longer) { built = longer }
  }

  built
}

// These 7 cards win farm 1.
pub const both_strips = "lower until.grass.ahead walk end right right until.grass.ahead walk end"

// These 12 plow to and fro, and skip no strip.
pub const every_strip = "lower repeat until.grass.ahead walk end right back right "
  + "until.grass.ahead walk end left back left end"

// This one looks for a puddle, and on farm 6 it takes a longer path after the first year.
pub const every_strip_if_dry =
  "if.no.puddle.ahead_right {every_strip} end lower until.grass.ahead walk end"

// On farm 1, this one leaves part of the second strip unplowed.
pub const strip_and_a_bit = "lower until.grass.ahead walk end right right walk walk walk walk"

pub fn link_to(farm_id: Str, orders: Str) -> Text {
  "/?farm={farm_id}&orders={orders.replace(" ", "+")}"
}

// A copy of one of the eight farms, which are counted from 1.
pub fn copy_of(number: Int, name: Str = "My farm") -> Drawing {
  Drawing.of(Draft.of(farms.all[number - 1], name)) catch _ { panic("the name is faulty") }
}

pub fn drawn_id(number: Int) -> Text { "ox.drawn/00000000-0000-7000-8000-{number.zero_pad(12)}" }

// A browser that has these drawn farms, and is on the first.
pub fn open_on(drawings: [Drawing]) -> BrowserTab {
  tab = open_blank_tab()
  for number, drawing in drawings { tab.store(:local, drawn_id(number), json.encode(drawing)) }
  tab.store(:session, "ox.drawn_farm", json.encode(drawn_id(0)))
  tab.visit("/")
  tab
}

pub fn make_farm(tab: BrowserTab, name: Str) {
  tab.click("Make a farm")
  tab.type("Name", name)
  tab.click("Done")
}

pub fn my_farms_in(tab: BrowserTab) -> List<Text> {
  tab.click("My farms")
  names = tab.texts(css(".farm-name"))
  tab.press("escape")
  names
}

// Goes to `farms.all[index]`.
pub fn go_to_numbered(tab: BrowserTab, index: Size) {
  tab.click("Farm {index + 1}: {farms.all[index].name}")
}

pub fn go_to_mine(tab: BrowserTab, name: Str) {
  tab.click("My farms")
  tab.click(css(".farm-name", text: name))
}

// The farm's name and years.
pub fn heading(tab: BrowserTab) -> Text { tab.texts(css(".brief h2")).join("") }

pub fn cards_in(tab: BrowserTab) -> Text { tab.texts(css(".line .title")).join(", ") }

// What `cards_in` gives at first, on farms 1 to 3.
pub const starting_cards = "Lower plow, Until, Walk, End"

pub const bring_back = "Bring back my routine"

pub fn borrow(tab: BrowserTab) {
  tab.click("Ask the old plowman")
  tab.click("Borrow his routine")
}

pub fn solve_the_first_farm(tab: BrowserTab) {
  for card in ["Turn right", "Turn right", "Until", "Walk"] { tab.click("Add {card}") }
}

// The percentages on the three small maps.
pub fn crops_in(tab: BrowserTab) -> List<Text> { tab.texts(css(".field-crop")) }

pub fn ledger_in(tab: BrowserTab) -> List<Text> {
  tab.texts(css(".ledger tbody :is(th, td)")).chunks(7).map(row => row.join(" | "))
}

pub fn missed_in(tab: BrowserTab) -> List<Text> { tab.texts(css(".ledger td:nth-child(4)")) }
pub fn puddled_in(tab: BrowserTab) -> List<Text> { tab.texts(css(".ledger td:nth-child(6)")) }
pub fn verdict_in(tab: BrowserTab) -> Text { tab.texts(css(".verdict p > *")).join(" ") }

// Gives the drawn farm that the tab is on these cards, as another tab might.
pub fn give_orders(tab: BrowserTab, orders: Str) {
  id = json.try_decode<Text>(tab.stored(:session, "ox.drawn_farm") else "") else panic("not drawn")
  var saved = saved_in(tab)
  saved.routines[id] = routine_of(orders)
  tab.store(:local, "ox.routines", json.encode(saved))
}

// On the board, columns and rows are counted from 1.
pub fn center_of(count: Int) -> F64 { F64(40 * (count - 1)) }

// The column and the row are counted as on the board, whichever map this is.
pub fn is_ox_at(tab: BrowserTab, map: Str, column: Int, row: Int, facing: Heading = :east) -> Bool {
  place = "{center_of(column).to_fixed(1)} {center_of(row).to_fixed(1)}"
  tab.attribute(css("{map} .ox"), "transform") == "translate({place}) rotate({facing.degrees})"
}

pub fn show_on_board(tab: BrowserTab, field_name: Str) {
  tab.click(css("dialog [role=tab]", text: field_name))
}

// Presses the first of these columns and rows, and drags through the rest.
pub fn drag_paint(tab: BrowserTab, paint: Str, squares: [(Int, Int)]) {
  tab.click(paint)
  for i, (column, row) in squares {
    tab.point_at(css("#sketch"), center_of(column), center_of(row))
    if i == 0 { tab.pointer_down() }
  }

  tab.pointer_up()
}

pub fn redraw_square(tab: BrowserTab, field_name: Str, paint: Str, square: (Int, Int)) {
  tab.click("Redraw")
  show_on_board(tab, field_name)
  drag_paint(tab, paint, [square])
  tab.click("Done")
}

// The rent, the prize and the count of cards.
pub fn marks_in(tab: BrowserTab) -> Text {
  goals = tab.texts(css(".goals small")).join(", ")
  goals.replace(" in each field", "").replace("the prize in ", "")
}

pub fn ribbons_in(tab: BrowserTab) -> Int { tab.count(css(".goals .won")) }

pub fn set_marks_with(tab: BrowserTab, orders: Str) {
  give_orders(tab, orders)
  tab.click("Harvest")
  tab.click("Set the marks")
}

// Presses a button that copies a link, and gives the address to visit.
pub fn link_from(tab: BrowserTab, button: Str) -> Text {
  tab.click(button)
  "/?{(tab.copied() else "").cut('?').1 else ""}"
}

// A browser whose player has copied farm 1, and set its marks with `both_strips`.
pub fn open_marked_farm() -> BrowserTab {
  tab = open_on([copy_of(1)])
  set_marks_with(tab, both_strips)
  tab
}

// The link to a farm called Dip. It's spelled out, so that it can't follow a change of format.
pub fn link_to_dip() -> Text {
  sketch = `{"marks":"` + "#".repeat(17) + ">99" + "#".repeat(156) + `"}`
  dip = `{"name":"Dip","years":1,"land":[F,F,F],"plowman":"lower walk"}`.replace("F", sketch)
  "/?drawn={codec.base64_url(dip)}"
}

pub fn screen_of(width: Int, height: Int) -> BoundingBox {
  BoundingBox { x: 0.0, y: 0.0, width: F64(width), height: F64(height) }
}

// `slack` is how many pixels the box may stick out.
pub fn is_inside(box: BoundingBox, frame: BoundingBox, slack: F64 = 0.0) -> Bool {
  frame.x - slack <= box.x
    and box.x + box.width <= frame.x + frame.width + slack
    and frame.y - slack <= box.y
    and box.y + box.height <= frame.y + frame.height + slack
}

pub fn titles_of(cards: Routine) -> Text {
  cards.lines.map(it => words.card_title(it.card)).join(", ")
}

pub fn saved_in(tab: BrowserTab) -> Saved {
  saves.read(tab.stored(:local, "ox.routines") else "").saved
}

// A choice that's listed twice is twice as likely.
pub fn one_of<T: Copy>(choices: [T], edit dice: random.Rng) -> T {
  choices[dice.below(choices.size)]
}

type Change = clear | borrow | add_if | add_walk

pub fn change_somehow(tab: BrowserTab, edit dice: random.Rng) {
  match one_of(Change.all, edit dice) {
    :clear if tab.is_enabled("Clear the routine") => tab.click("Clear the routine")
    :borrow => borrow(tab)
    :add_if => tab.click("Add If")
    :add_walk | :clear => tab.click("Add Walk")
  }
}

// Every square of every field, as the board shows it.
pub fn land_in(tab: BrowserTab) -> List<Text> {
  tab.click("Redraw")
  var squares = List<Text>()
  for name in ["First field", "Second field", "Third field"] {
    show_on_board(tab, name)
    squares.append(tab.texts(css("#sketch .label")))
    squares.push(tab.attribute(css("#sketch .ox"), "transform") else "")
  }

  tab.click("Cancel")
  squares
}
