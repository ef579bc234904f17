// What can be done with the farm as a whole.
import widgets/dialog
import widgets/toasts
import ./board
import ./current
import ./drawing { Fault }
import ./guide { HintButton }
import ./my_farms
import ./my_routines
import ./sharing { ShareFarmButton }
import ./words

pub view FarmTools() {
  <div class="farm-tools">
    if current.has_marks { <HintButton key={current.farm.id}/> }
    if current.choice is :drawn(_, _) {
      <button class="link" on.click={board.redraw_farm()}>"Redraw"</button>
      <ShareFarmButton/>
      <button class="link" on.click={ask_to_delete(current.farm.id, current.farm.name)}>
        "Delete"
      </button>
    }
    <button class="link" on.click={board.make_farm()}>"Make a farm"</button>
  </div>
}

action ask_to_delete(id: Text, name: Text) {
  skip if running

  detail = "Its routine, spare and ribbons will go with it."
  if await dialog.confirm(
    "Delete {name}?",
    detail: detail,
    accept: "Delete it",
    is_destructive: true,
  ) {
    delete_farm(id) catch fault { toasts.show(words.fault_words(fault), kind: :error) }
  }
}

fn delete_farm(id: Str) fails Fault {
  my_farms.delete(id)
  my_routines.change(it => it.forget(id))
  current.go_to_numbered(0)
}
