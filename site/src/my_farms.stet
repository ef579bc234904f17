// The drawn farms in this browser. Each is saved by itself, with its id as the key, so that neither
// damage nor another tab's save can reach the rest.
import json
import storage
import uuid
import widgets/toasts
import ./drawing { Draft, Drawing, Fault, Swap }
import ./estate { Estate }
import ./ribbons
import ./routine { Routine }

const id_prefix = "ox.drawn/"

pub var all: Estate = read_all()

live other_tabs = storage.watch(id_prefix, on.outside_change: @all = read_all())

fn saved_ids() -> List<Text> { Storage.keys(:local).filter(key => uuid_in(key) is not none) }

fn uuid_in(id: Str) -> uuid.Uuid? { uuid.parse(try id.strip_prefix(id_prefix)) }

// Ids sort in the order that they were made. None is used again, so a new farm inherits nothing.
fn new_id() -> Text {
  last = saved_ids().filter_map(it => uuid_in(it)).last()
  "{id_prefix}{uuid.v7_after(last, Clock.now(), Random.bytes(16))}"
}

fn read(id: Str) -> Drawing? { json.try_decode<Drawing>(try Storage.get(:local, id)) }

fn read_all() -> Estate {
  var found = Estate {}
  for id in saved_ids() {
    if read(id) is some(drawing) { found.drawings[id] = drawing }
  }

  found
}

// While storage is full, damage can't be set aside, and is found again at each change.
var reported_ids = Set<Text>()

task look_for_damage { move_damaged_drawings_aside() }

fn move_damaged_drawings_aside() {
  damaged = saved_ids().filter(id => read(id) is none)
  if damaged.any(id => not @reported_ids.has(id)) {
    toasts.show("One of your farms couldn’t be read.", kind: :error, duration: 0s)
  }

  for id in damaged {
    @reported_ids.add(id)
    text = Storage.get(:local, id) else continue
    if Storage.set(:local, "{id}.unread", text) { _ = Storage.set(:local, id, none) }
  }
}

// Every change starts from this, in case another tab has saved and this one hasn't heard.
fn newest() -> Estate {
  move_damaged_drawings_aside()
  @all = read_all()
  @all
}

fn save(changed: Estate, id: Str) fails Fault {
  text = changed.drawings.get(id).map(it => json.encode(it))
  if not Storage.set(:local, id, text) { fail Fault.unsaved }
  @all = changed
}

// Returns the farm's id.
pub fn add(draft: Draft) -> Text fails Fault {
  var changed = newest()
  id = new_id()
  changed.add(id, Drawing.of(draft))
  save(changed, id)
  id
}

// Returns the farm's id.
pub fn receive(drawing: Drawing) -> Text fails Fault {
  var changed = newest()
  id = changed.receive(new_id(), drawing)
  if changed != @all { save(changed, id) }
  id
}

// Returns the farm's id. If another tab has deleted the farm, the work is kept as a new one.
pub fn redraw(id: Str, start: Draft, finish: Draft) -> Text fails Fault {
  var changed = newest()
  before = changed.drawings.get(id) else return add(finish)
  after = before.redrawn(start, finish)
  changed.replace(id, after)
  save(changed, id)
  if not after.plays_like(before) { ribbons.take_back(id) }
  id
}

// A tab that hasn't heard of a redrawing mustn't win ribbons on the land that it still shows.
pub fn is_out_of_date(id: Str) -> Bool {
  shown = @all.drawings.get(id) else return false
  read(id)?.plays_like(shown) != true
}

pub fn swap_for(id: Str, routine: Routine) -> Swap? fails Fault {
  drawing = newest().drawings.get(id) else fail Fault.gone
  drawing.swap_for(routine)
}

// `agreed` is what the player said yes to, which another tab may have made untrue since.
pub fn set_marks(id: Str, routine: Routine, agreed: Swap?) fails Fault {
  var changed = newest()
  drawing = changed.drawings.get(id) else fail Fault.gone
  if drawing.swap_for(routine) != agreed { fail Fault.changed }
  changed.replace(id, drawing.with_plowman(routine))
  save(changed, id)
  ribbons.record(id, 3)
}

pub fn delete(id: Str) fails Fault {
  var changed = newest()
  changed.remove(id)
  save(changed, id)
  ribbons.take_back(id)
}
