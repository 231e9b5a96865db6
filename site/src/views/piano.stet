// The editor's piano: the strip standing against the fallboard, and the keys in front of it.
import browser
import extra/zoomable/buttons
import ../desk
import ../editor
import ../rules/curves { in_mm }
import ../rules/extent
import ../rules/notes { Note }
import ../viewing
import ./keys { Keys }
import ./standing { StandingStrip }

// Scales are in pixels to a millimeter. The styles stop the piano from being narrower than its
// window, so the least scale shows every key.
const scales = [0.0, 1.9, 3.3, 5.0]

const phone_width = 600

fn pixels_to(frame: Element, place: Int) -> F64 {
  F64(place) * F64(frame.scroll_width) / F64(desk.keyboard.length())
}

fn center_on(frame: Element, place: Int) {
  frame.scroll_left = pixels_to(frame, place) - F64(frame.client_width) / 2.0
}

// A blank strip opens on the octave where a temperament is usually set.
fn center_the_strip() {
  frame = document.query_selector("#piano") else return
  if viewing.strip.figures.is_empty() {
    return center_on(frame, desk.keyboard.mark(notes.named("E4")))
  }

  used = extent.used_keys(viewing.strip)
  center_on(frame, (desk.keyboard.mark(used.first) + desk.keyboard.mark(used.last)) / 2)
}

// This does nothing if any of the step is in sight, so keys never move from under a click.
fn show_selected_step() {
  frame = document.query_selector("#piano") else return
  figure = viewing.strip.figure(editor.selected_id) else return
  (left, right) = (pixels_to(frame, figure.left()), pixels_to(frame, figure.right()))
  if right < frame.scroll_left or left > frame.scroll_left + F64(frame.client_width) {
    center_on(frame, figure.label.x)
  }
}

pub view Piano() {
  var aimed_at: Note? = none
  var zoom = if Window.size().0 < phone_width { 1 } else { 2 }

  task show_the_strip {
    restart on @zoom, viewing.stage_key

    await next_draw()
    center_the_strip()
  }

  task follow_selection {
    restart on editor.selected_id

    await next_draw()
    show_selected_step()
  }

  fn zoom_by(factor: F64) {
    wanted = if factor == 0.0 { 0 } else if factor < 1.0 { @zoom - 1 } else { @zoom + 1 }
    @zoom = wanted.clamp(0, scales.size - 1)
  }

  <div class="piano-frame">
    <div id="piano" class="piano">
      <div class="case" style.width="{in_mm(desk.keyboard.length()) * scales[@zoom]}px">
        <StandingStrip aimed_at={@aimed_at}/>
        <Keys on.aim={@aimed_at = value}/>
      </div>
    </div>
    <div class="zoom">
      <buttons.Buttons
        can_zoom_in={@zoom < scales.size - 1}
        can_zoom_out={@zoom > 0}
        on.zoom={zoom_by(value)}
      />
    </div>
  </div>
}
