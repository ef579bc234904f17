// The drawing board. Nothing on it is saved until Done.
import icons { Icon }
import widgets/dialog
import widgets/toasts
import ./desk
import ./drawing { Draft, Fault }
import ./easel { Easel }
import ./my_farms
import ./painting { Canvas, FieldTabs, Palette }
import ./sketch { Paint }
import ./words

// What the board was opened with.
var opened: Draft? = none

pub fn make_farm() {
  if my_farms.all.has_room() {
    @opened = Draft.of(desk.farm, "My farm")
  } else {
    toasts.show(words.fault_words(:too_many), kind: :warning)
  }
}

pub view Board() {
  if @opened is some(start) { <OpenBoard start={start}/> }
}

view OpenBoard(start: Draft) {
  var name = start.name
  var years = start.years
  var easel = Easel(start.land)
  var paint = Paint.cropland(4)
  var fault: Fault? = none

  live draft = Draft { name: @name, years: @years, land: @easel.land() }

  fn finish() {
    id = my_farms.add(@draft) catch refused {
      @fault = refused
      if refused is :no_cropland(number) { @easel.show(number) }
      return
    }

    desk.go_to_drawn(id)
    @opened = none
  }

  <dialog.AlertDialog class="board" aria-label="Drawing board" on.close={@opened = none}>
    <div class="sheet">
      <h2 tabindex="-1" autofocus>"Drawing board"</h2>
      <div class="lease">
        <label>"Name" <input autocomplete="off" value={edit @name}/></label>
        <label>"Years" <input inputmode="numeric" value={edit @years}/></label>
      </div>
      <div class="bar">
        <FieldTabs easel={edit @easel}/>
        <button class="ghost small" disabled={not @easel.can_undo()} on.click={@easel.undo()}>
          <Icon name={icons.undo_2}/>"Undo"
        </button>
      </div>
      <div class="field"><Canvas easel={edit @easel} paint={@paint}/></div>
      <div class="tools"><Palette chosen={edit @paint}/></div>
      <footer>
        <p class="danger" role="alert">
          if @fault is some(fault) { {words.fault_words(fault)} }
        </p>
        <button on.click={@opened = none}>"Cancel"</button>
        <button class="primary" on.click={finish()}>"Done"</button>
      </footer>
    </div>
  </dialog.AlertDialog>
}
