// The strip in the editor, whose labels can be selected and dragged.
import page
import extra/sortable/dragging { Point }
import ../desk
import ../editor
import ../rules/beats
import ../rules/curves { in_mm }
import ../rules/extent
import ../rules/keyboard { mm }
import ../rules/labels { Figure }
import ../rules/layout { face_height }
import ../rules/lettering
import ../rules/notes { Note }
import ../viewing
import ./drawing { Arc, Face, Label }

// A drag changes only what's drawn until it's dropped, so one that's interrupted leaves no trace.
data Hold { id: Int, across: Int = 0, down: Int = 0 }

const nudge = 2 * mm

// Where a point of the window is on the strip, however far the piano is scrolled or zoomed.
fn on_strip(point: Point) -> (Int, Int) {
  box = page.rect(".standing") else return (0, 0)
  scale = F64(desk.keyboard.length()) / box.width
  (((point.x - box.x) * scale).to_int_clamped(), ((point.y - box.y) * scale).to_int_clamped())
}

pub view StandingStrip(aimed_at: Note?) {
  var held: Hold? = none
  var grabbed_at = (0, 0)

  live shown = if @held is some(hold) {
    viewing.strip.nudged(hold.id, hold.across, hold.down)
  } else {
    viewing.strip
  }

  live drag = dragging.drag<Int>(
    on.lift: lift(value),
    on.follow: follow(),
    on.drop: drop(),
    on.cancel: @held = none,
  )

  task give_up_at_escape {
    run while @held is not none

    await Window.wait_for_key("Escape")
    @drag.stop()
    @held = none
  }

  fn grab(id: Int, event: PointerEvent) {
    if @drag.begin(id, event.handle) {
      @grabbed_at = on_strip(Point { x: event.client_x, y: event.client_y })
    }
  }

  fn lift(id: Int) {
    editor.select(id)
    @held = Hold { id }
  }

  fn follow() {
    hold = @held else return
    (x, y) = on_strip(@drag.pointer)
    @held = Hold { id: hold.id, across: x - @grabbed_at.0, down: y - @grabbed_at.1 }
  }

  fn drop() {
    hold = @held.take() else return
    editor.move_label(hold.id, hold.across, hold.down)
  }

  <svg
    class="standing"
    class.has-selection={editor.selected is not none}
    viewBox="0 0 {in_mm(desk.keyboard.length())} {in_mm(face_height)}"
    role="group"
    aria-label="The strip"
    on.touchmove={if @drag.is_lifted { event.prevent_default() }}
  >
    <g role="presentation" on.click={editor.select(none)}>
      <Face strip={@shown} keys={extent.used_keys(@shown)}/>
    </g>
    for figure in @shown.figures key figure.caption.step.id {
      <Arc figure={figure} class.selected={editor.selected_id == figure.caption.step.id}/>
    }
    for figure in @shown.figures key figure.caption.step.id {
      <LabelButton figure={figure} on.grab={grab(figure.caption.step.id, value)}/>
    }
    if aimed_at is some(note) { <Sketch note={note}/> }
  </svg>
}

view LabelButton(figure: Figure, on.grab: PointerEvent) {
  id = figure.caption.step.id

  <Label
    figure={figure}
    class.selected={editor.selected_id == id}
    role="button"
    tabindex="0"
    on.click={editor.select(id)}
    on.pointerdown={on.grab(event)}
    on.keydown={press_on_label(id, event)}
  />
}

fn press_on_label(id: Int, event: KeyEvent) {
  match event.key {
    "Enter" | " " => editor.select(id)
    "ArrowLeft" => editor.move_label(id, -nudge, 0)
    "ArrowRight" => editor.move_label(id, nudge, 0)
    "ArrowUp" => editor.move_label(id, 0, -nudge)
    "ArrowDown" => editor.move_label(id, 0, nudge)
    else => return
  }

  event.prevent_default()
}

// The arc that a click on this key would add.
view Sketch(note: Note) {
  wanted = editor.action_for(note) else return
  pair = wanted.pair() else return
  figure = labels.sketch(wanted, desk.variant.tuning, desk.keyboard)

  words = "{beats.interval_name(pair.from, pair.to)}, {figure.caption.headline()}"
  width = in_mm(lettering.width(words, 4400) + 6 * mm)

  <g class="sketch">
    <path class="halo" d={curves.arc(figure)}/>
    <path d={curves.arc(figure)}/>
    <g transform="translate({in_mm(figure.label.x)} {in_mm(figure.label.y)})">
      <rect x={-width / 2.0} y="-4" width={width} height="8" rx="4"/>
      <text y="1.5">{words}</text>
    </g>
  </g>
}
