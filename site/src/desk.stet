// What the player is working on. Each farm's routine is saved in the browser as it's changed.
import json
import storage
import extra/undo
import widgets/toasts
import ./drawing { Drawing, Fault }
import ./farm { Farm }
import ./farms
import ./my_farms
import ./ox { Check }
import ./routine { Card, Refusal, Routine }
import ./saves { Holding, Saved }

const save_key = "ox.routines"

live saved = storage.slot(save_key, Saved {}, from_text: salvage, on.outside_change: @cursor = none)

fn salvage(text: Str) -> Saved? { saves.read(text).saved }

// While storage is full, damage can't be mended, and is found again at each edit.
var reported_text: Text? = none

// What this tab has done on a farm: what it left there, and the steps that led to that.
data Work { left: Holding, steps: undo.History<Holding> }

var work_by_farm = Map<Text, Work>()

// Each tab has its own farm, and comes back to it after a reload.
live last_farm = storage.slot("ox.farm", 0, area: :session)

// The id of a drawn farm, which takes that one's place for as long as it exists.
live last_drawn = storage.slot<Text>("ox.drawn_farm", "", area: :session)

pub var field_number: Size = 0

// The id of the card that new cards go under. With none, they go at the bottom.
pub var cursor: Int? = none

pub live farm_number: Size = @last_farm.value.clamp(0, farms.all.size - 1)
pub live drawn: Drawing? = my_farms.all.drawings.get(@last_drawn.value)
pub live farm: Farm = @drawn?.farm(@last_drawn.value) else farms.all[@farm_number]
pub live has_marks = @farm.marks is not none
pub live routine: Routine = @saved.value.routine_for(@farm)
pub live has_saved_routine = @saved.value.routines.has(@farm.id)

live holding: Holding = @saved.value.holding_for(@farm)
pub live can_bring_back = @holding.spare is some(spare) and spare.cards() != @routine.cards()

live history = steps_to(@holding)

// Undo would erase another tab's work, so the steps only count while the farm is as it was left.
fn steps_to(found: Holding) -> undo.History<Holding> {
  match @work_by_farm.get(@farm.id) {
    some(work) if work.left == found => work.steps
    else => undo.History<Holding>.new()
  }
}

pub live can_undo = @history.can_undo()
pub live can_redo = @history.can_redo()

// The position that a new card will have.
pub live gap: Size = gap_under(@routine, @cursor) else @routine.lines.size

fn gap_under(cards: Routine, id: Int?) -> Size? { (try cards.position_of(try id)) + 1 }

pub fn go_to_farm(number: Size) { change_farm(number, "") }

// If the farm is later deleted or lost, that leaves this tab on farm 1.
pub fn go_to_drawn(id: Str) { change_farm(0, id) }

fn change_farm(number: Size, drawn_id: Str) {
  if number == @farm_number and drawn_id == @last_drawn.value { return }
  @last_farm.set(number)
  @last_drawn.set(drawn_id)
  @field_number = 0
  @cursor = none
}

pub fn delete_farm(id: Str) fails Fault {
  my_farms.delete(id)
  set_damage_aside()
  @saved.change(it => it.forget(id))
  go_to_farm(0)
}

pub fn show_field(number: Size) { @field_number = number }

pub fn put_cursor_under(id: Int) { @cursor = id }

// Returns false if the routine is full.
pub fn add(card: Card) -> Bool {
  at = @gap
  longer = @routine.with_card(at, card) else return false
  change_to(longer)
  @cursor = longer.lines[at].id
  true
}

// The cursor moves up to the card above, so that a new card takes the place of the old one.
pub fn remove(id: Int) {
  at = @routine.position_of(id) else return
  shorter = @routine.without(id) else return
  if @cursor is some(held) and shorter.position_of(held) is none {
    @cursor = if at > 0 { @routine.lines[at - 1].id } else { none }
  }

  change_to(shorter)
}

pub fn set_check(id: Int, check: Check) { change_to(@routine.with_check(id, check) else return) }

pub fn move(id: Int, before: Int?) fails Refusal { change_to(@routine.with_move(id, before)) }

// If the routine was the player's own, it becomes the spare.
pub fn replace_routine(other: Routine) {
  @cursor = none
  if other == @routine { return }
  here = @farm
  save_step(it => it.replace(here, other))
}

pub fn bring_back_spare() { replace_routine(@holding.spare else return) }

pub fn undo_change() {
  var steps = copy @history, earlier = copy @holding
  if steps.undo(edit earlier) { restore(earlier, steps) }
}

pub fn redo_change() {
  var steps = copy @history, later = copy @holding
  if steps.redo(edit later) { restore(later, steps) }
}

fn restore(other: Holding, take steps: undo.History<Holding>) {
  set_damage_aside()
  (here, left) = (@farm, @holding)
  if not @saved.change(it => it.restore(here, left, other)) { return }
  if gap_under(other.routine, @cursor) is none { @cursor = none }
  @work_by_farm[here.id] = Work { left: other, steps }
}

fn change_to(changed: Routine) {
  if changed == @routine { return }
  id = @farm.id
  save_step(it => it.routines[id] = changed)
}

// The step is recorded from the save itself, which may be newer than what this tab has heard of.
fn save_step(make_change: pure fn(edit Saved)) {
  set_damage_aside()
  here = @farm
  (before, after) = @saved.change(it => {
    found = it.holding_for(here)
    make_change(edit it)
    (found, it.holding_for(here))
  })

  if after == before { return }
  var steps = steps_to(before)
  steps.record(before)
  @work_by_farm[here.id] = Work { left: after, steps }
}

// What's left of a damaged save is saved at once, so that the next visit has nothing to report. The
// slot can't do that, since it only writes a value that has changed.
task mend_the_save {
  if set_damage_aside() { _ = Storage.set(:local, save_key, json.encode(@saved.value)) }
}

// Returns true if the save is damaged, and a copy has been made. This comes before each save too,
// which would otherwise erase new damage without a word.
fn set_damage_aside() -> ignorable Bool {
  text = Storage.get(:local, save_key) else return false
  reading = saves.read(text)
  if reading.is_whole { return false }
  if @reported_text != text { report_loss(reading.lost_routines) }
  @reported_text = text
  Storage.set(:local, "{save_key}.unread", text)
}

fn report_loss(lost_routines: List<Text>?) {
  names =
    farms.all.map(it => (it.id, it.name)) + my_farms.all.drawings.map((id, it) => (id, it.name))
  messages: List<Text> = match lost_routines {
    some(ids) => names
      .filter(((id, _)) => ids.has(id))
      .map(((_, name)) => "Your routine for {name} couldn’t be read.")
    none => ["Your saved routines couldn’t be read."]
  }

  for message in messages { toasts.show(message, kind: :error, duration: 0s) }
}
