import browser
import widgets/shortcuts
import ../commands { Shortcut }

fn is_browsers_undo(handle: EventHandle) -> Bool {
  change = browser.event_of(handle)?.as<InputEvent>() else return false
  change.input_type is "historyUndo" | "historyRedo"
}

// A text field whose edits are in the page's history. The browser keeps one history of its own for
// all fields, which would take back old typing from wherever the cursor is. So that's turned down,
// and `on.shortcut` hears its keys.
pub view Field(on.type: Text, on.shortcut: Shortcut, ...input) {
  fn press(event: KeyEvent) {
    keys = shortcuts.keys_of(event) else return
    command = commands.anywhere.first_where(it => it.keys == keys) else return
    event.prevent_default()
    on.shortcut(command.id)
  }

  // An Undo that a script asks for comes with no beforeinput, so its text is ignored instead.
  <input
    on.keydown={press(event)}
    on.beforeinput={if is_browsers_undo(event.handle) { event.prevent_default() }}
    on.input={if not is_browsers_undo(event.handle) { on.type(value) }}
    ...
  />
}
