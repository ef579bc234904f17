// The drawing board. Nothing on it is saved until Done.
import icons { Icon }
import widgets/dialog
import widgets/shortcuts { Command }
import widgets/toasts
import ./current
import ./drawing { Draft, Fault }
import ./easel { Easel }
import ./my_farms
import ./painting { Canvas, FieldTabs, Palette }
import ./sketch { Paint }
import ./words

type Shortcut = undo | choose(Paint)

fn choice(paint: Paint, keys: Str) -> Command<Shortcut> {
  Command { id: :choose(paint), label: words.paint_words(paint), keys }
}

const commands: List<Command<Shortcut>> = [
  Command { id: Shortcut.undo, label: "Undo", keys: "mod+z" },
  choice(:hedge, "h"),
  choice(:grass, "g"),
  choice(:gate, "o"),
] + List.filled_by(10, depth => choice(:cropland(depth), "{depth}"))

// What the board was opened with. A new farm has no id yet.
data Job { id: Text?, start: Draft }

var opened: Job? = none

pub fn make_farm() {
  if my_farms.all.has_room() {
    @opened = Job { id: none, start: Draft.of(current.farm, "My farm") }
  } else {
    toasts.show(words.fault_words(:too_many), kind: :warning)
  }
}

pub fn redraw_farm() {
  @opened = Job { id: current.farm.id, start: Draft.of(current.farm, current.farm.name) }
}

pub view Board() {
  if @opened is some(job) { <OpenBoard farm_id={job.id} start={job.start}/> }
}

view OpenBoard(farm_id: Text?, start: Draft) {
  var name = start.name
  var years = start.years
  var easel = Easel(start.land)
  var paint = Paint.cropland(4)
  var fault: Fault? = none
  var listener = shortcuts.Listener()

  live draft = Draft { name: @name, years: @years, land: @easel.land() }

  task forget_the_fault {
    restart on @draft

    @fault = none
  }

  fn save() -> Text {
    if farm_id is some(id) { my_farms.redraw(id, start, @draft) } else { my_farms.add(@draft) }
  }

  fn finish() {
    id = save() catch refused {
      @fault = refused
      if refused is :no_cropland(number) { @easel.show(number) }
      return
    }

    current.go_to_drawn(id)
    @opened = none
  }

  fn press(event: KeyEvent) {
    match @listener.press(event, commands) else return {
      :undo => @easel.undo()
      :choose(chosen) => @paint = chosen
    }
  }

  // Escape, or a phone's Back, is easily pressed by mistake.
  action escape() {
    skip if running

    question = "Throw your changes away?"
    if @draft == start
        or await dialog.confirm(question, accept: "Throw away", decline: "Keep drawing") {
      @opened = none
    }
  }

  <dialog.AlertDialog
    class="board"
    aria-label="Drawing board"
    on.close={escape()}
    on.keydown={press(event)}
  >
    <div class="sheet">
      <h2 tabindex="-1" autofocus>"Drawing board"</h2>
      <div class="lease">
        <label>"Name" <input autocomplete="off" value={edit @name}/></label>
        <label>"Years" <input inputmode="numeric" value={edit @years}/></label>
      </div>
      <div class="bar">
        <FieldTabs easel={edit @easel}/>
        <button class="ghost small" disabled={not @easel.can_undo()} on.click={@easel.undo()}>
          <Icon name={icons.undo_2}/>"Undo"
        </button>
      </div>
      <div class="field"><Canvas easel={edit @easel} paint={@paint}/></div>
      <div class="tools">
        <Palette chosen={edit @paint}/>
        <p>
          "Choose a paint, and press or drag on the field. The ox starts at the gate, facing east."
        </p>
        <p class="by-keys">
          "On the field, the arrow keys move and " <kbd>"Space"</kbd> " paints. Hold it to drag. "
          <kbd>"H"</kbd> " is hedge, " <kbd>"G"</kbd> " is grass, " <kbd>"O"</kbd>
          " is the ox’s gate, and a digit is cropland."
        </p>
      </div>
      <footer>
        <p class="danger" role="alert">
          if @fault is some(fault) { {words.fault_words(fault)} }
        </p>
        <button on.click={@opened = none}>"Cancel"</button>
        <button class="primary" on.click={finish()}>"Done"</button>
      </footer>
    </div>
  </dialog.AlertDialog>
}
