// What can be done with the farm as a whole.
import ./board
import ./desk
import ./guide { HintButton }

pub view FarmTools() {
  <div class="farm-tools">
    if desk.has_marks { <HintButton key={desk.farm.id}/> }
    if desk.drawn is not none {
      <button class="link" on.click={board.redraw_farm()}>"Redraw"</button>
    }
    <button class="link" on.click={board.make_farm()}>"Make a farm"</button>
  </div>
}
