// The drawing board. Nothing on it is saved until Done.
import widgets/dialog
import widgets/toasts
import ./desk
import ./drawing { Draft, Fault }
import ./my_farms
import ./words

// What the board was opened with.
var opened: Draft? = none

pub fn make_farm() {
  if my_farms.all.has_room() {
    @opened = Draft.of(desk.farm, "My farm")
  } else {
    toasts.show(words.fault_words(:too_many), kind: :warning)
  }
}

pub view Board() {
  if @opened is some(start) { <OpenBoard start={start}/> }
}

view OpenBoard(start: Draft) {
  var name = start.name
  var years = start.years
  var fault: Fault? = none

  live draft = Draft { name: @name, years: @years, land: start.land }

  fn finish() {
    id = my_farms.add(@draft) catch refused {
      @fault = refused
      return
    }

    desk.go_to_drawn(id)
    @opened = none
  }

  <dialog.AlertDialog class="board" aria-label="Drawing board" on.close={@opened = none}>
    <h2 tabindex="-1" autofocus>"Drawing board"</h2>
    <div class="lease">
      <label>"Name" <input autocomplete="off" value={edit @name}/></label>
      <label>"Years" <input inputmode="numeric" value={edit @years}/></label>
    </div>
    <footer>
      <p class="danger" role="alert">
        if @fault is some(fault) { {words.fault_words(fault)} }
      </p>
      <button on.click={@opened = none}>"Cancel"</button>
      <button class="primary" on.click={finish()}>"Done"</button>
    </footer>
  </dialog.AlertDialog>
}
