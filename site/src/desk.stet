// The current farm's routine, and the edits that can be made to it. Each is one step of Undo.
import ./current
import ./cursor
import ./history
import ./my_routines
import ./ox { Check }
import ./routine { Card, Refusal, Routine }

pub live routine: Routine = my_routines.all.routine_for(current.farm)
pub live has_saved_routine = my_routines.all.routines.has(current.farm.id)

live spare: Routine? = my_routines.all.spares.get(current.farm.id)
pub live can_bring_back = @spare is some(spare) and spare.cards() != @routine.cards()

// The position that a new card will have.
pub live gap: Size = cursor.gap_in(@routine)

// Returns false if the routine is full.
pub fn add(card: Card) -> Bool {
  at = @gap
  longer = @routine.with_card(at, card) else return false
  change_to(longer)
  cursor.put_under(longer.lines[at].id)
  true
}

// The cursor moves up to the card above, so that a new card takes the place of the old one.
pub fn remove(id: Int) {
  at = @routine.position_of(id) else return
  shorter = @routine.without(id) else return
  if cursor.is_lost_in(shorter) {
    if at > 0 { cursor.put_under(@routine.lines[at - 1].id) } else { cursor.put_at_bottom() }
  }

  change_to(shorter)
}

pub fn set_check(id: Int, check: Check) { change_to(@routine.with_check(id, check) else return) }

pub fn move(id: Int, before: Int?) fails Refusal { change_to(@routine.with_move(id, before)) }

// If the routine was the player's own, it becomes the spare.
pub fn replace_routine(other: Routine) {
  cursor.put_at_bottom()
  if other == @routine { return }
  here = current.farm
  history.save_step(it => it.replace(here, other))
}

pub fn bring_back_spare() { replace_routine(@spare else return) }

fn change_to(changed: Routine) {
  if changed == @routine { return }
  id = current.farm.id
  history.save_step(it => it.routines[id] = changed)
}
