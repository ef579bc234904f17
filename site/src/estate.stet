// All of a player's drawn farms, by their ids.
import ./drawing { Drawing, Fault }

pub const most_farms = 20

pub data Estate { drawings: Map<Text, Drawing> = Map() }

spec fn differ_only_in(before: Estate, after: Estate, id: Str) -> Bool {
  every other: Text {
    other == id or after.drawings.get(other) == before.drawings.get(other)
  }
}

pub fn Estate.has_room(self) -> Bool { @drawings.size < most_farms }

pub fn Estate.add(edit self, id: Str, drawing: Drawing) fails Fault {
  require not @drawings.has(id)
  claim succeeds == (old @drawings.size < 20)
  claim if fails { identical(self, old self) } else { @drawings.get(id) == drawing }
  claim differ_only_in(old self, self, id)

  if not @has_room() { fail Fault.too_many }
  @drawings[id] = drawing
}

// Returns the id of a farm that's just like this one, which is added only if there's none.
pub fn Estate.receive(edit self, new_id: Str, drawing: Drawing) -> Text fails Fault {
  require not @drawings.has(new_id)
  spec is_known = any _, other in old @drawings { other == drawing }
  claim succeeds == (is_known or old @drawings.size < 20)
  claim if succeeds { @drawings.get(result) == drawing }
  claim if fails or is_known { identical(self, old self) }
  claim differ_only_in(old self, self, new_id)

  for id, other in @drawings {
    if other == drawing { return id }
  }

  @add(new_id, drawing)
  new_id
}

pub fn Estate.replace(edit self, id: Str, drawing: Drawing) {
  require @drawings.has(id)
  claim @drawings.get(id) == drawing and @drawings.size == old @drawings.size
  claim differ_only_in(old self, self, id)

  @drawings[id] = drawing
}

pub fn Estate.remove(edit self, id: Str) {
  claim not @drawings.has(id)
  claim differ_only_in(old self, self, id)

  @drawings.retain((other, _) => other != id)
}
