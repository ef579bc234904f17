// The place in the routine where new cards go.
import ./routine { Routine }

// The id of the card that they go under. With none, they go at the bottom.
var card_id: Int? = none

pub fn put_under(id: Int) { @card_id = id }

pub fn put_at_bottom() { @card_id = none }

// The position that a new card will have.
pub fn gap_in(routine: Routine) -> Size {
  if @card_id is some(id) and routine.position_of(id) is some(at) {
    at + 1
  } else {
    routine.lines.size
  }
}

// Whether the cursor is under a card that this routine doesn't have.
pub fn is_lost_in(routine: Routine) -> Bool {
  @card_id is some(id) and routine.position_of(id) is none
}
