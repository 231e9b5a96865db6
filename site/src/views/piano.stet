// The editor's piano: the strip standing against the fallboard, and the keys in front of it.
import browser
import ../desk
import ../editor
import ../rules/beats
import ../rules/curves { in_mm }
import ../rules/layout { face_height }
import ../rules/notes { Note }
import ./drawing { Arc, Face, Label }
import ./keys { Keys }

const pixels_per_mm = 3.3

// Scrolls the piano so that a place on the keyboard is in the middle of the window.
fn center_on(frame: Element, place: Int) {
  share = F64(place) / F64(desk.keyboard.length())
  frame.scroll_left = share * F64(frame.scroll_width) - F64(frame.client_width) / 2.0
}

pub view Piano() {
  var aimed_at: Note? = none
  task show_the_strip {
    await next_draw()
    frame = document.query_selector("#piano") else return
    used = desk.strip.used_keys()
    center_on(frame, (desk.keyboard.mark(used.first) + desk.keyboard.mark(used.last)) / 2)
  }

  <div id="piano" class="piano">
    <div class="case" style.width="{in_mm(desk.keyboard.length()) * pixels_per_mm}px">
      <StandingStrip aimed_at={@aimed_at}/>
      <Keys on.aim={@aimed_at = value}/>
    </div>
  </div>
}

view StandingStrip(aimed_at: Note?) {
  <svg
    class="standing"
    class.has-selection={editor.selected is not none}
    viewBox="0 0 {in_mm(desk.keyboard.length())} {in_mm(face_height)}"
    role="group"
    aria-label="The strip"
  >
    <Face strip={desk.strip} keys={desk.strip.used_keys()}/>
    for figure in desk.strip.figures key figure.caption.step.id {
      <Arc figure={figure} class.selected={editor.selected_id == figure.caption.step.id}/>
    }
    for figure in desk.strip.figures key figure.caption.step.id {
      id = figure.caption.step.id
      <Label
        figure={figure}
        class.selected={editor.selected_id == id}
        on.click={editor.select(id)}
      />
    }
    if aimed_at is some(note) { <Sketch note={note}/> }
  </svg>
}

// The arc that a click on this key would add.
view Sketch(note: Note) {
  wanted = editor.action_for(note) else return
  pair = wanted.pair() else return
  figure = layout.sketch(wanted, desk.variant.tuning, desk.keyboard)

  <g class="sketch">
    <path class="halo" d={curves.arc(figure)}/>
    <path d={curves.arc(figure)}/>
    <text x={in_mm(figure.label.x)} y={in_mm(figure.label.y) - 3.0}>
      "{beats.interval_name(pair.from, pair.to)}, {figure.caption.headline()}"
    </text>
  </g>
}
