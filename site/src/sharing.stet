// A routine can be sent to a friend as a link, which holds the farm and the cards.
import browser
import icons { Icon }
import router
import widgets/dialog
import widgets/toasts
import ./desk
import ./farms
import ./notation

pub view ShareButton() {
  <button class="ghost" aria-label="Copy a link to this routine" on.click={copy_link()}>
    <Icon name={icons.link}/>
    <span class="wide-only">"Share"</span>
  </button>
}

action copy_link() {
  skip if running

  orders = notation.write(desk.routine).replace(" ", "+")
  link = "{window.location.origin}{window.location.pathname}?farm={desk.farm.id}&orders={orders}"
  if await Clipboard.write(link) {
    toasts.show("A link to this routine is on your clipboard.", kind: :success)
  } else {
    toasts.show("This browser wouldn’t copy the link: {link}", kind: :error, duration: 0s)
  }
}

task open_link {
  farm_id = router.query("farm") else return
  farm_number = farms.all.find_where(farm => farm.id == farm_id)
  routine = notation.read(router.query("orders") else "")

  // Once the link has been dealt with, a reload shouldn't offer it again.
  router.replace("?")
  (some(number), some(shared)) = (farm_number, routine) else {
    toasts.show("That link doesn’t hold a routine that the ox can read.", kind: :error)
    return
  }

  desk.go_to_farm(number)
  if shared.lines.is_empty() {
    toasts.show("That link holds no cards, so the routine wasn’t changed.", kind: :warning)
    return
  }

  if desk.has_saved_routine and notation.write(desk.routine) != notation.write(shared) {
    detail = "It will take the place of your own for {desk.farm.name}."
    if not await dialog.confirm("Use the routine in this link?", detail: detail, accept: "Use it") {
      return
    }
  }

  desk.replace_routine(shared)
}
