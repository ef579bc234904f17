// Copies a link, or shows it to be copied by hand if the browser won't.
import browser
import widgets/dialog
import widgets/toasts

// The clipboard is behind a port, because a test's browser can't be made to refuse it.
pub port Copier {
  write(text: Str) within forever -> copied | refused
}

pub data BrowserCopier {}

pub BrowserCopier is Copier {
  fn write(self, text: Str) -> Copier.write {
    if await Clipboard.write(text) { :copied } else { :refused }
  }
}

var uncopied_link: Text? = none

// The link is to this page, with this query. `what` is the message's word for what it holds.
pub action copy_link(what: Text, query: Text) {
  skip if running

  link = "{window.location.origin}{window.location.pathname}?{query}"
  if await Copier.write(link) is :copied {
    toasts.show("A link to this {what} is on your clipboard.", kind: :success)
  } else {
    @uncopied_link = link
  }
}

pub view UncopiedLink() {
  if @uncopied_link is some(link) {
    <dialog.AlertDialog
      class="uncopied"
      aria-label="Copy the link"
      on.close={@uncopied_link = none}
    >
      <p>"This browser wouldn’t copy the link. Select all of it, and copy it yourself."</p>
      <textarea aria-label="Link" readonly autofocus value={link}></textarea>
      <footer><button class="primary" on.click={@uncopied_link = none}>"Dismiss"</button></footer>
    </dialog.AlertDialog>
  }
}
