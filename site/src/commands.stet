// The keyboard shortcuts. One list feeds both the keys and the help.
import widgets/shortcuts { Command }
import ./editor
import ./listening

pub type Shortcut = tool(editor.Tool) | step(Int) | listen | delete | let_go | undo | redo

pub const anywhere: List<Command<Shortcut>> = [
  Command { id: :undo, label: "Undo", keys: "mod+z" },
  Command { id: :redo, label: "Redo", keys: "mod+shift+z" },
]

const editing: List<Command<Shortcut>> = [
  Command { id: :tool(:tune), label: "Add tuning steps", keys: "t" },
  Command { id: :tool(:check), label: "Add checks", keys: "c" },
  Command { id: :tool(:remind), label: "Add reminders", keys: "r" },
  Command { id: :tool(:test_note), label: "Mark test notes", keys: "m" },
  Command { id: :step(1), label: "Next step", keys: "n" },
  Command { id: :step(-1), label: "Previous step", keys: "p" },
  Command { id: :listen, label: "Listen to the step", keys: "l" },
  Command { id: :delete, label: "Delete the step", keys: "delete" },
  Command { id: :let_go, label: "Let go of a key or a step", keys: "escape" },
]

pub const in_design = editing + anywhere

pub fn run(shortcut: Shortcut) {
  match shortcut {
    :tool(tool) => editor.choose_tool(tool)
    :step(by) => editor.select_next(by)
    :listen => listening.toggle()
    :delete => editor.delete_selected()
    :let_go => editor.select(none)
    :undo => editor.undo()
    :redo => editor.redo()
  }
}
