// The editor's piano: the strip standing against the fallboard, and the keys in front of it.
import browser
import extra/zoomable/buttons
import ../desk
import ../rules/curves { in_mm }
import ../rules/notes { Note }
import ./keys { Keys }
import ./standing { StandingStrip }

// Scales are in pixels to a millimeter. The styles stop the piano from being narrower than its
// window, so the least scale shows all 88 keys.
const scales = [0.0, 1.9, 3.3, 5.0]

fn center_the_strip() {
  frame = document.query_selector("#piano") else return
  used = desk.strip.used_keys()
  middle = (desk.keyboard.mark(used.first) + desk.keyboard.mark(used.last)) / 2
  share = F64(middle) / F64(desk.keyboard.length())
  frame.scroll_left = share * F64(frame.scroll_width) - F64(frame.client_width) / 2.0
}

pub view Piano() {
  var aimed_at: Note? = none
  var zoom = 2

  task show_the_strip {
    restart on @zoom, desk.work.open

    await next_draw()
    center_the_strip()
  }

  fn zoom_by(factor: F64) {
    wanted = if factor == 0.0 { 0 } else if factor < 1.0 { @zoom - 1 } else { @zoom + 1 }
    @zoom = wanted.clamp(0, scales.size - 1)
  }

  <div class="piano-frame">
    <div id="piano" class="piano">
      <div class="case" style.width="{in_mm(desk.keyboard.length()) * scales[@zoom]}px">
        <StandingStrip aimed_at={@aimed_at}/>
        <Keys on.aim={@aimed_at = value}/>
      </div>
    </div>
    <div class="zoom">
      <buttons.Buttons
        can_zoom_in={@zoom < scales.size - 1}
        can_zoom_out={@zoom > 0}
        on.zoom={zoom_by(value)}
      />
    </div>
  </div>
}
