// What's saved for each farm, under its id: the routine, and one spare that can be brought back.
import json { Json, RawJson }
import ./farm { Farm }
import ./routine { Routine }

pub data Saved { routines: Map<Text, Routine> = Map(), spares: Map<Text, Routine> = Map() }
pub Saved is Json

pub fn Saved.routine_for(self, farm: Farm) -> Routine { @routines.get(farm.id) else farm.starter }

// All that's saved for one farm, and so all that a step of Undo has to put back.
pub data Holding { routine: Routine, spare: Routine? }

pub fn Saved.holding_for(self, farm: Farm) -> Holding {
  Holding { routine: @routine_for(farm), spare: @spares.get(farm.id) }
}

spec fn differ_only_in(before: Saved, after: Saved, farm_id: Str) -> Bool {
  every id: Text {
    id == farm_id
      or (after.routines.get(id) == before.routines.get(id)
        and after.spares.get(id) == before.spares.get(id))
  }
}

// For Undo and Redo. Returns false if the farm isn't as it was `left`, since that's someone's work.
pub fn Saved.restore(edit self, farm: Farm, left: Holding, other: Holding) -> Bool {
  claim result
    == ((old self).routine_for(farm) == left.routine and (old @spares).get(farm.id) == left.spare)
  claim if result {
    @routine_for(farm) == other.routine and @spares.get(farm.id) == other.spare
  }

  claim if not result { identical(self, old self) }
  claim differ_only_in(old self, self, farm.id)

  if @holding_for(farm) != left { return false }
  @routines[farm.id] = other.routine
  match other.spare {
    some(spare) => @spares[farm.id] = spare
    none => @spares.retain((id, _) => id != farm.id)
  }

  true
}

// Puts a whole routine in the place of the farm's, which is kept if it was the player's own.
pub fn Saved.replace(edit self, farm: Farm, other: Routine) {
  spec before = (old self).routine_for(farm)
  spec is_given = before.cards() == farm.starter.cards()
    or (farm.marks is not none and before.cards() == farm.plowman.cards())
  claim @routine_for(farm) == other

  // The player's own cards are never lost, and nothing else takes the spare's place.
  claim if before.lines.size > 0 and not is_given and before.cards() != other.cards() {
    @spares.get(farm.id) == before
  } else {
    identical(@spares, old @spares)
  }

  claim differ_only_in(old self, self, farm.id)

  replaced = @routine_for(farm)
  if is_own(replaced, farm) and replaced.cards() != other.cards() { @spares[farm.id] = replaced }
  @routines[farm.id] = other
}

pub fn Saved.forget(edit self, farm_id: Str) {
  claim not @routines.has(farm_id) and not @spares.has(farm_id)
  claim differ_only_in(old self, self, farm_id)

  @routines.retain((id, _) => id != farm_id)
  @spares.retain((id, _) => id != farm_id)
}

// While there are no marks, the plowman's cards couldn't be borrowed back, so they're kept too.
fn is_own(routine: Routine, farm: Farm) -> Bool {
  cards = routine.cards()
  can_be_borrowed = farm.marks is not none and cards == farm.plowman.cards()
  not cards.is_empty() and cards != farm.starter.cards() and not can_be_borrowed
}

// As much of a saved text as could be read.
pub data Reading {
  saved: Saved,
  // The farms whose routines were damaged, or none if even that can't be told.
  lost_routines: List<Text>?,
  // Whether nothing at all was lost, not even a spare.
  is_whole: Bool,
}

pub fn read(text: Str) -> Reading {
  saved = json.decode_saved<Saved>(text) catch _ { return read_in_parts(text) }
  Reading { saved, lost_routines: some([]), is_whole: true }
}

// Each routine and each spare is read by itself, so that damage to one costs no other.
fn read_in_parts(text: Str) -> Reading {
  parts = json.try_decode<Parts>(text) else Parts {}
  (routines, lost_routines) = read_part(parts.routines)
  (spares, lost_spares) = read_part(parts.spares)

  // An older save has no spares.
  has_all_spares = parts.spares is none or lost_spares?.size == 0
  is_whole = lost_routines?.size == 0 and has_all_spares
  Reading { saved: Saved { routines, spares }, lost_routines, is_whole }
}

// The fields of Saved, not yet read.
data Parts { routines: RawJson? = none, spares: RawJson? = none }
Parts is Json

// Gives the routines that can be read, and the ids of the rest if it can tell what they are.
fn read_part(part: RawJson?) -> (Map<Text, Routine>, List<Text>?) {
  var routines = Map<Text, Routine>(), lost = List<Text>()
  entries = json.try_decode<Map<Text, RawJson>>(part?.text() else "") else return (routines, none)
  for id, entry in entries {
    match json.try_decode<Routine>(entry.text()) {
      some(routine) => routines[id] = routine
      none => lost.push(id)
    }
  }

  (routines, lost)
}
