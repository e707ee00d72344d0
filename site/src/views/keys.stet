// The keyboard shortcuts that work anywhere on the page.
import browser
import widgets/shortcuts { Command }
import ../state/playback
import ../state/workshop
import ./help

pub type Shortcut = play | rewind | back | forward | mute | swing | undo | redo | help

pub const commands: List<Command<Shortcut>> = [
  Command { id: :play, label: "Play or pause", keys: "space" },
  Command { id: :rewind, label: "Rewind", keys: "r" },
  Command { id: :back, label: "Back a beat", keys: "[" },
  Command { id: :forward, label: "Forward a beat", keys: "]" },
  Command { id: :back, label: "Back a beat", keys: "," },
  Command { id: :forward, label: "Forward a beat", keys: "." },
  Command { id: :mute, label: "Mute", keys: "m" },
  Command { id: :swing, label: "Swing", keys: "s" },
  Command { id: :undo, label: "Undo", keys: "mod+z" },
  Command { id: :redo, label: "Redo", keys: "mod+shift+z" },
  Command { id: :help, label: "Help", keys: "?" },
]

var listener = shortcuts.Listener()

pub fn press(event: KeyEvent) {
  // An open menu needs Space for its items. A dialog's keys never come here.
  if event.key == " " and document.query_selector("[role=menu]") is not none { return }

  // Some keyboards need Option to type a bracket.
  typed = KeyEvent { ..event, alt: event.alt and event.key is not "[" | "]" }
  shortcut = @listener.press(typed, commands) else return
  match shortcut {
    :play => if not event.repeat { playback.toggle() }
    :rewind => workshop.rewind()
    :back => skip(-1)
    :forward => skip(1)
    :mute => playback.toggle_mute()
    :swing => if not event.repeat { workshop.toggle_swing() }
    :undo => workshop.undo()
    :redo => workshop.redo()
    :help => help.open()
  }
}

fn skip(beats: Int) {
  playback.go_to((playback.beat + beats).clamp(0, workshop.design.tune.notes.size - 1))
}
