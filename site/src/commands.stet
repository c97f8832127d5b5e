// The keys that work anywhere on the page.
import widgets/shortcuts { Command }
import ./desk

pub type Action = undo | redo | cancel

pub const all: List<Command<Action>> = [
  Command { id: Action.undo, label: "Undo", keys: "mod+z" },
  Command { id: Action.redo, label: "Redo", keys: "mod+shift+z" },
  Command { id: Action.cancel, label: "Drop a drag or a search that's under way", keys: "escape" },
]

var listener = shortcuts.Listener()

pub fn press(event: KeyEvent) {
  chosen = @listener.press(event, all) else return
  match chosen {
    :undo => desk.go_back()
    :redo => desk.go_forward()
    :cancel => desk.cancel()
  }
}
