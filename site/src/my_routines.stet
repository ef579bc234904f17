// Every farm's routine and spare, as they're saved in this browser, and what's done about damage.
import json
import storage
import widgets/toasts
import ./cursor
import ./farms
import ./my_farms
import ./saves { Saved }

const save_key = "ox.routines"

live slot =
  storage.slot(save_key, Saved {}, from_text: salvage, on.outside_change: cursor.put_at_bottom())

fn salvage(text: Str) -> Saved? { saves.read(text).saved }

pub live all: Saved = @slot.value

// Changes the newest save, which may be one that this tab hasn't heard of. Any damage is backed up
// first, or saving would erase it without a word.
pub fn change<R: Owned>(make_change: pure fn(edit Saved) -> R) -> R {
  back_up_damaged_save()
  @slot.change(make_change)
}

// What's left of a damaged save is saved at once, so that the next visit has nothing to report. The
// slot can't do that, since it only writes a value that has changed.
task mend_the_save {
  if back_up_damaged_save() { _ = Storage.set(:local, save_key, json.encode(@all)) }
}

// While storage is full, damage can't be mended, and is found again at each edit.
var reported_text: Text? = none

// Returns true if the save is damaged, and a copy has been made.
fn back_up_damaged_save() -> ignorable Bool {
  text = Storage.get(:local, save_key) else return false
  reading = saves.read(text)
  if reading.is_whole { return false }
  if @reported_text != text { report_loss(reading.lost_routines) }
  @reported_text = text
  Storage.set(:local, "{save_key}.unread", text)
}

fn report_loss(lost_routines: List<Text>?) {
  names =
    farms.all.map(it => (it.id, it.name)) + my_farms.all.drawings.map((id, it) => (id, it.name))
  messages: List<Text> = match lost_routines {
    some(ids) => names
      .filter(((id, _)) => ids.has(id))
      .map(((_, name)) => "Your routine for {name} couldn’t be read.")
    none => ["Your saved routines couldn’t be read."]
  }

  for message in messages { toasts.show(message, kind: :error, duration: 0s) }
}
