// A routine can be sent to a friend as a link, which holds the farm and the cards. One of the eight
// farms goes by its id, and a drawn one goes whole.
import icons { Icon }
import router
import widgets/dialog
import widgets/toasts
import ./clipboard
import ./current
import ./desk
import ./drawing { Drawing }
import ./farms
import ./my_farms
import ./notation
import ./routine { Routine }
import ./words

pub view ShareButton() {
  <button
    class="ghost"
    aria-label="Copy a link to this routine"
    on.click={clipboard.copy_link("routine", routine_query())}
  >
    <Icon name={icons.link}/>
    <span class="wide-only">"Share"</span>
  </button>
}

pub view ShareFarmButton() {
  <button class="link" on.click={clipboard.copy_link("farm", farm_query())}>
    "Share this farm"
  </button>
}

fn farm_query() -> Text {
  match current.choice {
    :numbered(_) => "farm={current.farm.id}"
    :drawn(_, drawing) => "drawn={drawing.packed()}"
  }
}

fn routine_query() -> Text {
  "{farm_query()}&orders={notation.write(desk.routine).replace(" ", "+")}"
}

task open_link {
  (packed, farm_id, orders) = (router.query("drawn"), router.query("farm"), router.query("orders"))
  if packed is none and farm_id is none { return }

  // Once the link has been dealt with, a reload shouldn't offer it again.
  router.replace("?")
  if packed is some(text) {
    await open_drawn_farm(text, orders)
  } else if farm_id is some(id) {
    await open_numbered_farm(id, orders else "")
  }
}

// The farm is kept whatever becomes of the routine, and the link needn't have one.
fn open_drawn_farm(packed: Str, orders: Str?) {
  drawing = Drawing.unpack(packed) else return say_unreadable("farm")
  id = my_farms.receive(drawing) catch fault {
    toasts.show(words.fault_words(fault), kind: :warning)
    return
  }

  current.go_to_drawn(id)
  if orders is some(text) {
    shared = notation.read(text) else return say_unreadable("routine")
    await offer(shared)
  }
}

// This kind of link is only for its routine, so it opens nothing unless that can be read.
fn open_numbered_farm(id: Str, orders: Str) {
  number = farms.all.find_where(it => it.id == id) else return say_unreadable("routine")
  shared = notation.read(orders) else return say_unreadable("routine")
  current.go_to_numbered(number)
  await offer(shared)
}

fn say_unreadable(what: Str) {
  toasts.show("That link doesn’t hold a {what} that the ox can read.", kind: :error)
}

fn offer(shared: Routine) {
  if shared.lines.is_empty() {
    toasts.show("That link holds no cards, so the routine wasn’t changed.", kind: :warning)
    return
  }

  farm_id = copy current.farm.id
  if desk.has_saved_routine and desk.routine.cards() != shared.cards() {
    detail = "It will take the place of your own for {current.farm.name}."
    if not await dialog.confirm("Use the routine in this link?", detail: detail, accept: "Use it") {
      return
    }
  }

  // Another tab may have deleted the farm while the question was open.
  if current.farm.id == farm_id { desk.replace_routine(shared) }
}
