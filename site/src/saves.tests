import ./farms
import ./helpers { routine_from, routine_of }
import ./routine { Card }

test "a save from before there were puddle tests opens, and is written as it was" {
  save = `{"routines":{"balks":{"lines":[`
    + `{"id":0,"card":{"until":{"ground":"stubble","look":"ahead","is_negated":true}}},`
    + `{"id":1,"card":"end"}]}},"spares":{}}`
  saved = read(save).saved
  expect saved.routines.get("balks") == routine_of("until.no.stubble.ahead end")
  expect json.encode(saved) == save
}

test "a list of routines or of spares that can't be read doesn't cost the other list" {
  good = "\{\"balks\":{json.encode(routine_of("walk"))}\}"
  no_spares = read("\{\"routines\":{good},\"spares\":7\}")
  expect no_spares.saved.routines.has("balks") and no_spares.lost_routines?.size == 0
  no_routines = read("\{\"routines\":7,\"spares\":{good}\}")
  expect no_routines.saved.spares.has("balks") and no_routines.lost_routines is none
  expect not no_spares.is_whole and not no_routines.is_whole
}

test "whatever is saved reads back whole" (routine: List<(u8, Card)>, spare: List<(u8, Card)>) {
  var saved = Saved {}
  saved.replace(farms.all[0], routine_from(spare))
  saved.replace(farms.all[0], routine_from(routine))
  expect read(json.encode(saved)) == Reading { saved, lost_routines: some([]), is_whole: true }
}
