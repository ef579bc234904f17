// What the player is working on: which farm, and which of its fields.
import ./farms

pub var farm_number: Size = 0
pub var field_number: Size = 0

pub live farm = farms.all[@farm_number]

pub fn go_to_farm(number: Size) { (@farm_number, @field_number) = (number, 0) }

pub fn show_field(number: Size) { @field_number = number }
