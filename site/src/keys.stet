// The keyboard's shortcuts.
import widgets/shortcuts { Command }
import ./current
import ./grid { Heading }
import ./history
import ./playback

pub type Shortcut = play | step | harvest | undo | redo

pub const commands: List<Command<Shortcut>> = [
  Command { id: :play, label: "Plow, or pause", keys: "p" },
  Command { id: :step, label: "Follow one card", keys: "s" },
  Command { id: :harvest, label: "Skip to the last harvest", keys: "h" },
  Command { id: :undo, label: "Undo", keys: "mod+z" },
  Command { id: :redo, label: "Redo", keys: "mod+shift+z" },
]

var listener = shortcuts.Listener()

pub fn press(event: KeyEvent) {
  // A closed menu has to leave the shortcuts' letters alone. An open one's never reach the page.
  is_typing = event.in_text_field and Window.find("select:focus", "").is_empty()
  shortcut = @listener.press(KeyEvent { ..event, in_text_field: is_typing }, commands) else return
  match shortcut {
    :play => playback.play_or_pause()
    :step => playback.step()
    :harvest => playback.show_harvest(current.farm.years - 1)
    :undo => history.undo_step()
    :redo => history.redo_step()
  }
}

pub fn arrow_heading(event: KeyEvent) -> Heading? {
  match event.key {
    "ArrowUp" => Heading.north
    "ArrowDown" => Heading.south
    "ArrowLeft" => Heading.west
    "ArrowRight" => Heading.east
    else => none
  }
}
