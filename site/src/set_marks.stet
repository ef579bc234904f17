// On a drawn farm, Set the marks hands the player's routine to the plowman. The marks then follow
// from that routine, as drawing.stet works out.
import icons { Icon }
import widgets/dialog
import widgets/toasts
import ./current
import ./desk
import ./drawing { Fault, Swap }
import ./my_farms
import ./routine { Routine }
import ./words

pub view SetMarksButton() {
  <button
    data-tip="Make this the plowman’s routine"
    on.click={ask_and_set(current.farm.id, desk.routine)}
  >
    <Icon name={icons.award}/>"Set the marks"
  </button>
}

action ask_and_set(id: Text, routine: Routine) {
  skip if running

  swap = my_farms.swap_for(id, routine) catch fault { return say_why_not(fault) }
  if swap is some(shown) and not await agrees_to(shown) { return }
  my_farms.set_marks(id, routine, swap) catch fault { say_why_not(fault) }
}

fn agrees_to(swap: Swap) -> Bool {
  await dialog.confirm(
    "Replace the marks?",
    detail: words.swap_words(swap),
    accept: "Replace them",
    is_destructive: true,
  )
}

fn say_why_not(fault: Fault) { toasts.show(words.fault_words(fault), kind: :warning) }
