// The farm that this tab is on, and the field that's on its large map.
import storage
import ./cursor
import ./drawing { Drawing }
import ./farm { Farm }
import ./farms
import ./my_farms

// One of the eight farms, counted from 0, or a drawn one.
pub type Choice = numbered(Size) | drawn(id: Text, drawing: Drawing)

// Each tab comes back to its own farm after a reload. The choice is saved as a number and an id,
// and the number counts only while no drawn farm has that id. Other files see just `choice`.
live number_slot = storage.slot("ox.farm", 0, area: :session)
live id_slot = storage.slot<Text>("ox.drawn_farm", "", area: :session)
live saved_number: Size = @number_slot.value.clamp(0, farms.all.size - 1)

pub live choice: Choice = match my_farms.all.drawings.get(@id_slot.value) {
  some(drawing) => :drawn(@id_slot.value, drawing)
  none => :numbered(@saved_number)
}

pub live farm: Farm = match @choice {
  :numbered(number) => farms.all[number]
  :drawn(id, drawing) => drawing.farm(id)
}

pub live has_marks = @farm.marks is not none

pub var field_number: Size = 0

pub fn show_field(number: Size) { @field_number = number }

pub fn go_to_numbered(number: Size) { go_to(number, none) }

// If the farm is later deleted or lost, that leaves this tab on farm 1.
pub fn go_to_drawn(id: Str) { go_to(0, id) }

fn go_to(number: Size, drawn_id: Str?) {
  id_to_save = drawn_id else ""
  if number == @saved_number and id_to_save == @id_slot.value { return }
  @number_slot.set(number)
  @id_slot.set(id_to_save)
  @field_number = 0
  cursor.put_at_bottom()
}
