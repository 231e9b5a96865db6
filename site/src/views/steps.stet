// The sequence as a list under its stages' headings, to select from and to put in order.
import browser
import icons { Icon }
import extra/sortable
import ../desk
import ../editor
import ../rules/captions { Caption }
import ../rules/notes
import ../viewing
import ./drawing { ink, kind }
import ./inspector { Inspector }
import ./stages { StageBar }

// This scrolls only the list. On a narrow screen, scrolling the page would take the keys away.
fn show_row(selector: Str) {
  list = document.query_selector("#step-list") else return
  row = list.query_selector(selector) else return
  (outer, inner) = (list.get_bounding_client_rect(), row.get_bounding_client_rect())
  list.scroll_top += max(0.0, inner.bottom - outer.bottom) + min(0.0, inner.top - outer.top)
}

pub view Steps() {
  live rows = desk.strips.map(strip => strip.figures.map(figure => figure.caption))
  live board = sortable.board(
    @rows,
    caption => caption.step.id,
    caption => caption.subject(),
    on.move: editor.move(value.id, value.to.list, value.to.index),
  )

  task follow_selection {
    restart on editor.selected, viewing.stage

    await next_draw()
    show_row("[aria-pressed=true].step")
  }

  task follow_stage {
    restart on viewing.stage, viewing.stage_key

    await next_draw()
    if editor.selected is none { show_row("[aria-pressed=true].stage-heading") }
  }

  <aside class="steps" aria-label="Sequence">
    <header>
      <h2>"Sequence"</h2>
      <FlagCount/>
    </header>
    <StageBar/>
    <div class="step-list" id="step-list" tabindex="-1">
      for at, stage in desk.variant.stages key stage.id {
        title = desk.variant.stage_title(at)
        <section class="stage" data-stage={at + 1}>
          if not title.is_empty() {
            <h3>
              <button
                class="plain stage-heading"
                aria-pressed={at == viewing.stage}
                on.click={editor.choose_stage(at)}
              >
                {title}
              </button>
            </h3>
          }
          if not desk.variant.steps.is_empty() {
            <sortable.Column
              board={@board}
              index={at}
              label={if title.is_empty() { "Steps" } else { title }}
            >
              view row(caption) { <StepRow caption={caption}/> }
            </sortable.Column>
          }
        </section>
      }
      if desk.variant.steps.is_empty() {
        <p class="empty">
          "No steps yet. {notes.name(viewing.strip.fork)} is set from the fork, so click that key first."
        </p>
      }
    </div>
    if editor.selected is some(caption) {
      <Inspector caption={caption}/>
    } else if not desk.variant.steps.is_empty() {
      <p class="hint muted">
        "Choose a step to hear it or add your own words. Drag its handle to reorder it."
      </p>
    }
  </aside>
}

view FlagCount() {
  live flagged = desk.strips.flat_map(strip => strip.flagged())

  <div id="flag-count" role="status">
    if @flagged.first() is some(number) {
      <button class="small danger" on.click={editor.select(desk.variant.steps[number - 1].id)}>
        <Icon name={icons.flag}/>"{@flagged.size} flagged"
      </button>
    } else if not desk.variant.steps.is_empty() {
      <span class="status success">"In order"</span>
    }
  </div>
}

view StepRow(caption: Caption) {
  id = caption.step.id

  <button
    id="step-{id}"
    class="plain step {kind(caption.step.action)} ink-{ink(caption.number)}"
    data-step={caption.number}
    aria-pressed={editor.selected_id == id}
    on.click={editor.select(if editor.selected_id == id { none } else { id })}
  >
    <span class="ordinal">"{caption.number}"</span>
    <span class="subject">{caption.subject()}</span>
    <span class="headline">{caption.headline()}</span>
    if not caption.step.wording.is_blank() { <span class="wording">{caption.step.wording}</span> }
    if caption.notice_line() is some(line) {
      if caption.flag() is none {
        <span class="remark">{line}</span>
      } else {
        <span class="flag"><Icon name={icons.flag}/>{line}</span>
      }
    }
  </button>
}
