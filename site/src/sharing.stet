// A routine can be sent to a friend as a link, which holds the farm and the cards. One of the eight
// farms goes by its id, and a drawn one goes whole.
import browser
import icons { Icon }
import router
import widgets/dialog
import widgets/toasts
import ./current
import ./desk
import ./drawing { Drawing }
import ./farms
import ./my_farms
import ./notation
import ./routine { Routine }
import ./words

// The clipboard is behind a port, because a test's browser can't be made to refuse it.
pub port Copier {
  write(text: Str) within forever -> copied | refused
}

pub data BrowserCopier {}

pub BrowserCopier is Copier {
  fn write(self, text: Str) -> Copier.write {
    if await Clipboard.write(text) { :copied } else { :refused }
  }
}

pub view ShareButton() {
  <button
    class="ghost"
    aria-label="Copy a link to this routine"
    on.click={copy_link("routine", routine_query())}
  >
    <Icon name={icons.link}/>
    <span class="wide-only">"Share"</span>
  </button>
}

pub view ShareFarmButton() {
  <button class="link" on.click={copy_link("farm", farm_query())}>"Share this farm"</button>
}

fn farm_query() -> Text {
  match current.choice {
    :numbered(_) => "farm={current.farm.id}"
    :drawn(_, drawing) => "drawn={drawing.packed()}"
  }
}

fn routine_query() -> Text {
  "{farm_query()}&orders={notation.write(desk.routine).replace(" ", "+")}"
}

var uncopied_link: Text? = none

action copy_link(what: Text, query: Text) {
  skip if running

  link = "{window.location.origin}{window.location.pathname}?{query}"
  if await Copier.write(link) is :copied {
    toasts.show("A link to this {what} is on your clipboard.", kind: :success)
  } else {
    @uncopied_link = link
  }
}

pub view UncopiedLink() {
  if @uncopied_link is some(link) {
    <dialog.AlertDialog
      class="uncopied"
      aria-label="Copy the link"
      on.close={@uncopied_link = none}
    >
      <p>"This browser wouldn’t copy the link. Select all of it, and copy it yourself."</p>
      <textarea aria-label="Link" readonly autofocus value={link}></textarea>
      <footer><button class="primary" on.click={@uncopied_link = none}>"Dismiss"</button></footer>
    </dialog.AlertDialog>
  }
}

task open_link {
  (packed, farm_id, orders) = (router.query("drawn"), router.query("farm"), router.query("orders"))
  if packed is none and farm_id is none { return }

  // Once the link has been dealt with, a reload shouldn't offer it again.
  router.replace("?")
  routine = notation.read(orders else "")
  if packed is some(text) {
    if not open_drawn_farm(text) or orders is none { return }
    if routine is some(shared) { return await offer(shared) }
  } else if routine is some(shared)
      and farms.all.find_where(it => it.id == farm_id) is some(number) {
    current.go_to_numbered(number)
    return await offer(shared)
  }

  toasts.show("That link doesn’t hold a routine that the ox can read.", kind: :error)
}

// Returns false, and says why, if it can't.
fn open_drawn_farm(packed: Str) -> Bool {
  drawing = Drawing.unpack(packed) else {
    toasts.show("That link doesn’t hold a farm that the ox can read.", kind: :error)
    return false
  }

  id = my_farms.receive(drawing) catch fault {
    toasts.show(words.fault_words(fault), kind: :warning)
    return false
  }

  current.go_to_drawn(id)
  true
}

fn offer(shared: Routine) {
  if shared.lines.is_empty() {
    toasts.show("That link holds no cards, so the routine wasn’t changed.", kind: :warning)
    return
  }

  farm_id = copy current.farm.id
  if desk.has_saved_routine and notation.write(desk.routine) != notation.write(shared) {
    detail = "It will take the place of your own for {current.farm.name}."
    if not await dialog.confirm("Use the routine in this link?", detail: detail, accept: "Use it") {
      return
    }
  }

  // Another tab may have deleted the farm while the question was open.
  if current.farm.id == farm_id { desk.replace_routine(shared) }
}
