// The keyboard's shortcuts.
import widgets/shortcuts { Command }
import ./current
import ./history
import ./playback

pub type Shortcut = play | step | harvest | undo | redo

pub const commands: List<Command<Shortcut>> = [
  Command { id: :play, label: "Plow, or pause", keys: "p" },
  Command { id: :step, label: "Follow one card", keys: "s" },
  Command { id: :harvest, label: "Skip to the last harvest", keys: "h" },
  Command { id: :undo, label: "Undo", keys: "mod+z" },
  Command { id: :redo, label: "Redo", keys: "mod+shift+z" },
]

var listener = shortcuts.Listener()

pub fn press(event: KeyEvent) {
  // The listener ignores letters that are typed in a text field, and a <select> counts as one. So
  // it's told that a <select> is no text field. It then takes the key, which also stops the menu
  // from jumping to a choice with that letter. An open menu keeps its keys, as they never reach the
  // page.
  is_typing = event.in_text_field and Window.find("select:focus", "").is_empty()
  shortcut = @listener.press(KeyEvent { ..event, in_text_field: is_typing }, commands) else return
  match shortcut {
    :play => playback.play_or_pause()
    :step => playback.step()
    :harvest => playback.show_harvest(current.farm.years - 1)
    :undo => history.undo_step()
    :redo => history.redo_step()
  }
}
