// The choice of what a click on the keys adds, and a prompt for the next click.
import icons { Icon }
import ../desk
import ../editor { Tool }
import ../rules/notes { Note }
import ../viewing

fn prompt(tool: Tool, first_key: Note?) -> Text {
  match (tool, first_key) {
    (:tune, none) => "Click the key to tune from, then the key to tune."
    (:tune, some(note)) => "From {notes.name(note)}: now click the key to tune."
    (:check, none) => "Click the two keys to play together."
    (:check, some(note)) => "With {notes.name(note)}: now click the other key."
    (:remind, _) => "Click the key that the reminder belongs to."
    (:test_note, _) => "Click a key to mark it as a test note, or to unmark it."
  }
}

pub view Tools() {
  <div class="row tools">
    <div class="segmented" role="group" aria-label="What to add">
      for tool in Tool.all {
        <button aria-pressed={tool == editor.tool} on.click={editor.choose_tool(tool)}>
          match tool {
            :tune => <Icon name={icons.redo}/>
            :check => <Icon name={icons.ear}/>
            :remind => <Icon name={icons.sticky_note}/>
            :test_note => <Icon name={icons.flask_conical}/>
          }
          {tool.label}
        </button>
      }
    </div>
    <p id="prompt" role="status">
      if editor.tool != :test_note {
        <strong>"Step {desk.variant.end_of(viewing.stage) + 1}. "</strong>
      }
      {prompt(editor.tool, editor.first_key)}
    </p>
  </div>
}
