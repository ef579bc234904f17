// Undo and Redo. Each farm has its own steps, and a step holds both the routine and the spare.
import extra/undo
import ./current
import ./cursor
import ./my_routines
import ./saves { Holding, Saved }

// What this tab has done on a farm: what it left there, and the steps that led to that.
data Work { left: Holding, steps: undo.History<Holding> }

var work_by_farm = Map<Text, Work>()

live holding: Holding = my_routines.all.holding_for(current.farm)
live steps_here = steps_to(@holding)

pub live can_undo = @steps_here.can_undo()
pub live can_redo = @steps_here.can_redo()

// Undo would erase another tab's work, so the steps only count while the farm is as it was left.
fn steps_to(found: Holding) -> undo.History<Holding> {
  match @work_by_farm.get(current.farm.id) {
    some(work) if work.left == found => work.steps
    else => undo.History<Holding>.new()
  }
}

// The step is recorded from the save itself, which may be newer than what this tab has heard of.
pub fn save_step(make_change: pure fn(edit Saved)) {
  here = current.farm
  (before, after) = my_routines.change(it => {
    found = it.holding_for(here)
    make_change(edit it)
    (found, it.holding_for(here))
  })

  if after == before { return }
  var steps = steps_to(before)
  steps.record(before)
  @work_by_farm[here.id] = Work { left: after, steps }
}

pub fn undo_step() {
  var steps = copy @steps_here, earlier = copy @holding
  if steps.undo(edit earlier) { restore(earlier, steps) }
}

pub fn redo_step() {
  var steps = copy @steps_here, later = copy @holding
  if steps.redo(edit later) { restore(later, steps) }
}

fn restore(other: Holding, take steps: undo.History<Holding>) {
  (here, left) = (current.farm, @holding)
  if not my_routines.change(it => it.restore(here, left, other)) { return }
  if cursor.is_lost_in(other.routine) { cursor.put_at_bottom() }
  @work_by_farm[here.id] = Work { left: other, steps }
}
