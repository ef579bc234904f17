// What the player is working on. Each farm's routine is saved in the browser as it's changed.
import extra/undo
import ./current
import ./cursor
import ./my_routines
import ./ox { Check }
import ./routine { Card, Refusal, Routine }
import ./saves { Holding, Saved }

// What this tab has done on a farm: what it left there, and the steps that led to that.
data Work { left: Holding, steps: undo.History<Holding> }

var work_by_farm = Map<Text, Work>()

pub live routine: Routine = my_routines.all.routine_for(current.farm)
pub live has_saved_routine = my_routines.all.routines.has(current.farm.id)

live holding: Holding = my_routines.all.holding_for(current.farm)
pub live can_bring_back = @holding.spare is some(spare) and spare.cards() != @routine.cards()

live history = steps_to(@holding)

// Undo would erase another tab's work, so the steps only count while the farm is as it was left.
fn steps_to(found: Holding) -> undo.History<Holding> {
  match @work_by_farm.get(current.farm.id) {
    some(work) if work.left == found => work.steps
    else => undo.History<Holding>.new()
  }
}

pub live can_undo = @history.can_undo()
pub live can_redo = @history.can_redo()

pub live gap: Size = cursor.gap_in(@routine)

// Returns false if the routine is full.
pub fn add(card: Card) -> Bool {
  at = @gap
  longer = @routine.with_card(at, card) else return false
  change_to(longer)
  cursor.put_under(longer.lines[at].id)
  true
}

// The cursor moves up to the card above, so that a new card takes the place of the old one.
pub fn remove(id: Int) {
  at = @routine.position_of(id) else return
  shorter = @routine.without(id) else return
  if cursor.is_lost_in(shorter) {
    if at > 0 { cursor.put_under(@routine.lines[at - 1].id) } else { cursor.put_at_bottom() }
  }

  change_to(shorter)
}

pub fn set_check(id: Int, check: Check) { change_to(@routine.with_check(id, check) else return) }

pub fn move(id: Int, before: Int?) fails Refusal { change_to(@routine.with_move(id, before)) }

// If the routine was the player's own, it becomes the spare.
pub fn replace_routine(other: Routine) {
  cursor.put_at_bottom()
  if other == @routine { return }
  here = current.farm
  save_step(it => it.replace(here, other))
}

pub fn bring_back_spare() { replace_routine(@holding.spare else return) }

pub fn undo_change() {
  var steps = copy @history, earlier = copy @holding
  if steps.undo(edit earlier) { restore(earlier, steps) }
}

pub fn redo_change() {
  var steps = copy @history, later = copy @holding
  if steps.redo(edit later) { restore(later, steps) }
}

fn restore(other: Holding, take steps: undo.History<Holding>) {
  (here, left) = (current.farm, @holding)
  if not my_routines.change(it => it.restore(here, left, other)) { return }
  if cursor.is_lost_in(other.routine) { cursor.put_at_bottom() }
  @work_by_farm[here.id] = Work { left: other, steps }
}

fn change_to(changed: Routine) {
  if changed == @routine { return }
  id = current.farm.id
  save_step(it => it.routines[id] = changed)
}

// The step is recorded from the save itself, which may be newer than what this tab has heard of.
fn save_step(make_change: pure fn(edit Saved)) {
  here = current.farm
  (before, after) = my_routines.change(it => {
    found = it.holding_for(here)
    make_change(edit it)
    (found, it.holding_for(here))
  })

  if after == before { return }
  var steps = steps_to(before)
  steps.record(before)
  @work_by_farm[here.id] = Work { left: after, steps }
}
