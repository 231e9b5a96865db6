// The piano's keys, drawn to the same scale as the strip above them.
import icons { Icon }
import ../desk
import ../editor
import ../rules/notes { Note }
import ../viewing

fn percent(length: Int) -> F64 { F64(length) * 100.0 / F64(desk.keyboard.length()) }

// `on.aim` hears which key the pointer or the focus is on.
pub view Keys(on.aim: Note?) {
  var last_focused = viewing.strip.fork

  live top = desk.keyboard.compass.top

  // Tab stops at just one key, and the arrows move along from it.
  live tab_stop = min(@last_focused, @top)

  fn move_focus(by: Int) {
    Window.focus("key-{(@tab_stop + by).clamp(notes.lowest, @top)}")
  }

  <div
    class="keys"
    role="group"
    aria-label="Piano keys"
    on.keydown.left.prevent={move_focus(-1)}
    on.keydown.right.prevent={move_focus(1)}
    on.pointerleave={on.aim(none)}
  >
    for note in notes.lowest..=@top {
      <PianoKey
        note={note}
        tabindex={if note == @tab_stop { 0 } else { -1 }}
        on.pointerenter={on.aim(note)}
        on.focus={
          @last_focused = note
          on.aim(note)
        }
      />
    }
  </div>
}

view PianoKey(note: Note, ...button) {
  (left, right) = desk.keyboard.front(note)
  ends = editor.selected?.step.action.ends()
  is_test_note = desk.variant.test_notes.has(note)
  <button
    id="key-{note}"
    class="plain key"
    class.black={notes.is_black(note)}
    class.in-step={ends is some((from, to)) and (note == from or note == to)}
    style.left="{percent(left)}%"
    style.width="{percent(right - left)}%"
    aria-label={if is_test_note { "{notes.name(note)}, test note" } else { notes.name(note) }}
    aria-pressed={editor.first_key == note}
    on.click={editor.press_key(note)}
    ...
  >
    if is_test_note {
      // The badge is on the key's tail, where no black key covers it.
      across = F64(desk.keyboard.mark(note) - left) * 100.0 / F64(right - left)
      <span class="test-badge" style.left="{across}%"><Icon name={icons.flask_conical}/></span>
    }
    <span class="key-name">{notes.name(note)}</span>
  </button>
}
