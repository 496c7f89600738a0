// The keyboard's shortcuts.
import page
import widgets/shortcuts { Command, Listener }
import ./delays
import ./drag
import ./edits
import ./keyframes
import ./playback
import ./selection

pub type Action = play | step(ticks: Int) | remove | undo | redo | escape | help

pub const all: List<Command<Action>> = [
  Command { id: :play, label: "Play or pause", keys: "space" },
  Command { id: :step(-1), label: "Go back 0.1 s", keys: "left" },
  Command { id: :step(1), label: "Go forward 0.1 s", keys: "right" },
  Command { id: :step(-10), label: "Go back 1 s", keys: "shift+left" },
  Command { id: :step(10), label: "Go forward 1 s", keys: "shift+right" },
  Command { id: :remove, label: "Remove what's picked", keys: "delete" },
  Command { id: :undo, label: "Undo", keys: "mod+z" },
  Command { id: :redo, label: "Redo", keys: "mod+shift+z" },
  Command { id: :escape, label: "Cancel a drag, or pick nothing", keys: "escape" },
  Command { id: :help, label: "Show this help", keys: "?" },
]

// A Mac's delete key is Backspace.
const unlisted: List<Command<Action>> = [Command { id: :remove, label: "", keys: "backspace" }]

var listener = Listener()
pub var shows_help = false

pub fn show_help(is_shown: Bool) { @shows_help = is_shown }

pub fn press(key: KeyEvent) {
  available = (all + unlisted).filter(command => applies(command.id))
  match @listener.press(key, available) else return {
    :play => playback.play_or_pause()
    :step(ticks) => playback.seek(playback.moment.floor() + F64(ticks))
    :remove => remove_picked()
    :undo => edits.undo()
    :redo => edits.redo()
    :escape => escape()
    :help => @shows_help = true
  }
}

// A drag can only be canceled, and a control that has the focus keeps the keys that work it.
fn applies(action: Action) -> Bool {
  match action {
    :escape => true
    _ if drag.is_active => false
    :play => not has_focus("button, input")
    :step(_) => not has_focus("input, [role=tab], [role=menuitem]")
    else => true
  }
}

fn has_focus(controls: Str) -> Bool { page.rect(":is({controls}):focus") is not none }

fn escape() {
  if drag.is_active { return drag.cancel() }

  // A slider that's being held goes with its editor, and will never say that it was let go.
  edits.drop_draft()
  selection.clear()
}

fn remove_picked() {
  if selection.delay is some(delay) { delays.remove(delay.id) } else { keyframes.remove_picked() }
}
