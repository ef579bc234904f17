// What's saved for each farm, under its id: the routine, and one spare that can be brought back.
import json { Json }
import ./farm { Farm }
import ./routine { Routine }

pub data Saved { routines: Map<Text, Routine> = Map(), spares: Map<Text, Routine> = Map() }
pub Saved is Json

pub fn Saved.routine_for(self, farm: Farm) -> Routine { @routines.get(farm.id) else farm.starter }

// Puts a whole routine in the place of the farm's, which is kept if it was the player's own.
pub fn Saved.replace(edit self, farm: Farm, other: Routine) {
  spec before = (old self).routine_for(farm)
  spec is_given = before.cards() == farm.starter.cards() or before.cards() == farm.example.cards()
  claim @routine_for(farm) == other

  // The player's own cards are never lost, and nothing else takes the spare's place.
  claim if before.lines.size > 0 and not is_given and before.cards() != other.cards() {
    @spares.get(farm.id) == before
  } else {
    identical(@spares, old @spares)
  }

  claim every id: Text {
    id == farm.id
      or (@routines.get(id) == (old @routines).get(id) and @spares.get(id) == (old @spares).get(id))
  }

  replaced = @routine_for(farm)
  if is_own(replaced, farm) and replaced.cards() != other.cards() { @spares[farm.id] = replaced }
  @routines[farm.id] = other
}

fn is_own(routine: Routine, farm: Farm) -> Bool {
  cards = routine.cards()
  not cards.is_empty() and cards != farm.starter.cards() and cards != farm.example.cards()
}
