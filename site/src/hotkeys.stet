// The keyboard's shortcuts.
import widgets/shortcuts { Command }
import ./rehearsal
import ./store

pub type Shortcut = undo | redo | step_back | step_forward

pub const commands: List<Command<Shortcut>> = [
  Command { id: :undo, label: "Undo", keys: "mod+z" },
  Command { id: :redo, label: "Redo", keys: "mod+shift+z" },
  Command { id: :step_forward, label: "Next move of a rehearsal", keys: "j" },
  Command { id: :step_back, label: "Previous move", keys: "k" },
]

pub fn run(shortcut: Shortcut) {
  match shortcut {
    :undo => store.undo_change()
    :redo => store.redo_change()
    :step_back => rehearsal.show(rehearsal.scene - 1)
    :step_forward => rehearsal.show(rehearsal.scene + 1)
  }
}
