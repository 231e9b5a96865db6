// The sequence as a list, to select from and to put in order.
import browser
import icons { Icon }
import extra/sortable { Sortable }
import ../desk
import ../editor
import ../rules/captions { Caption }
import ../rules/notes
import ./drawing { ink, kind }
import ./inspector { Inspector }

// This scrolls only the list. On a narrow screen, scrolling the page would take the keys away.
fn show_selected_row() {
  list = document.query_selector("#step-list") else return
  row = list.query_selector("[aria-pressed=true].step") else return
  (outer, inner) = (list.get_bounding_client_rect(), row.get_bounding_client_rect())
  list.scroll_top += max(0.0, inner.bottom - outer.bottom) + min(0.0, inner.top - outer.top)
}

pub view Steps() {
  live rows = desk.strip.figures.map(figure => figure.caption)

  task follow_selection {
    restart on editor.selected

    await next_draw()
    show_selected_row()
  }

  <aside class="steps" aria-label="Sequence">
    <header>
      <h2>"Sequence"</h2>
      <FlagCount/>
    </header>
    <div class="step-list" id="step-list" tabindex="-1">
      if @rows.is_empty() {
        <p class="empty">
          "No steps yet. {notes.name(desk.strip.fork)} is set from the fork, so click that key first."
        </p>
      } else {
        <Sortable
          items={@rows}
          id={caption => caption.step.id}
          name={caption => caption.subject()}
          label="Steps"
          on.move={editor.move(value.id, value.to.index)}
        >
          view row(caption) { <StepRow caption={caption}/> }
        </Sortable>
      }
    </div>
    if editor.selected is some(caption) {
      <Inspector caption={caption}/>
    } else if not @rows.is_empty() {
      <p class="hint muted">
        "Choose a step to hear it or add your own words. Drag its handle to reorder it."
      </p>
    }
  </aside>
}

view FlagCount() {
  live flagged = desk.strip.figures.filter(figure => figure.caption.unset is not none)

  <div id="flag-count" role="status">
    if @flagged.first() is some(first) {
      <button class="small danger" on.click={editor.select(first.caption.step.id)}>
        <Icon name={icons.flag}/>"{@flagged.size} flagged"
      </button>
    } else if not desk.strip.figures.is_empty() {
      <span class="status success">"In order"</span>
    }
  </div>
}

view StepRow(caption: Caption) {
  id = caption.step.id

  <button
    id="step-{id}"
    class="plain step {kind(caption.step.action)} ink-{ink(caption)}"
    data-step={caption.number}
    aria-pressed={editor.selected_id == id}
    on.click={editor.select(if editor.selected_id == id { none } else { id })}
  >
    <span class="ordinal">"{caption.number}"</span>
    <span class="subject">{caption.subject()}</span>
    <span class="headline">{caption.headline()}</span>
    if not caption.step.wording.is_blank() { <span class="wording">{caption.step.wording}</span> }
    if caption.warning() is some(warning) {
      <span class="flag"><Icon name={icons.flag}/>{warning}</span>
    }
  </button>
}
