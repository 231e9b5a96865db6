// The print preview, and the choices beside it.
import icons { Icon }
import ../desk
import ../rules/captions { step_numbers }
import ../rules/entries
import ../rules/extent
import ../rules/layout { Strip }
import ../rules/listing { Row }
import ../rules/notes { Span }
import ../rules/printout { Tally }
import ../rules/sheets { Paper, Piece }
import ../rules/warnings
import ../viewing
import ./list_page { ListPage }
import ./sheet { Sheet }

var is_gray = false

fn keys_of(strip: Strip) -> Span {
  if desk.work.prints_every_key { extent.every_key(strip) } else { extent.used_keys(strip) }
}

fn pieces_of(strip: Strip) -> List<Piece> {
  sheets.split(desk.keyboard, keys_of(strip), desk.work.paper)
}

fn list_of(strips: [Strip]) -> List<List<Row>> {
  if desk.work.lists_steps { listing.pages(strips, desk.work.paper) } else { [] }
}

pub view Printing() {
  live strips = printout.strips(desk.strips, viewing.stage_to_print)
  live tally = Tally {
    pieces: @strips.map(strip => pieces_of(strip)),
    pages: list_of(@strips).size,
  }

  <div class="printing">
    <aside class="choices card stack" aria-label="Printing">
      <Summary tally={@tally}/>
      <Warnings/>
      if desk.variant.stages.size > 1 { <StageChoice/> }
      <Settings/>
      <button class="primary" disabled={@strips.is_empty()} on.click={Window.print()}>
        <Icon name={icons.printer}/>"Print the sheets"
      </button>
      <Instructions needs_glue={@tally.needs_glue()}/>
    </aside>
    <Sheets strips={@strips}/>
  </div>
}

pub view Sheets(strips: [Strip]) {
  live pages = list_of(strips)

  <div class="sheets" class.gray={@is_gray}>
    if strips.is_empty() {
      <p class="empty screen-only">"This stage has no steps, so there’s nothing to print."</p>
    }
    for strip in strips key strip.stage { <StripSheets strip={strip}/> }
    for at, rows in @pages key at {
      <Leaf data-page={at + 1}>
        <ListPage
          title={desk.variant.title()}
          tuning={desk.variant.tuning.summary()}
          rows={rows}
          number={at + 1}
          count={@pages.size}
          paper={desk.work.paper}
        />
      </Leaf>
    }
  </div>
}

view StripSheets(strip: Strip) {
  live keys = keys_of(strip)
  live pieces = pieces_of(strip)

  for at, piece in @pieces key at {
    <Leaf data-stage={strip.stage + 1} data-sheet={at + 1}>
      <Sheet
        strip={strip}
        keys={@keys}
        piece={piece}
        number={at + 1}
        count={@pieces.size}
        paper={desk.work.paper}
      />
    </Leaf>
  }
}

view Leaf(children: view(), ...div) {
  paper = desk.work.paper

  <div
    class="leaf paper-{paper.name}"
    style.--shape={F64(paper.width) / F64(paper.height)}
    style.--share={F64(paper.room()) / F64(paper.width)}
    ...
  >
    children()
  </div>
}

view Summary(tally: Tally) {
  width = "{entries.show_width(desk.keyboard.width, desk.work.unit)} {desk.work.unit.label}"

  <h2>{tally.heading()}</h2>
  if tally.lengths() is some(lengths) {
    <p id="print-summary">"{lengths}, for a keyboard that measures {width}."</p>
  }
}

// These cover every stage, whichever is printed.
view Warnings() {
  flagged = desk.strips.flat_map(strip => strip.flagged())
  crowded = desk.strips.flat_map(strip => warnings.crowded(strip))
  past_the_end = desk.strips.flat_map(strip => warnings.past_the_end(strip))

  if not past_the_end.is_empty() {
    <p class="alert danger">
      "This piano lacks a key in {step_numbers(past_the_end)}, so the strip runs past its end."
    </p>
  }
  if not flagged.is_empty() {
    <p class="alert danger">
      "A note isn’t set yet in {step_numbers(flagged)}. Flags are printed too."
    </p>
  }
  if not crowded.is_empty() {
    <p class="alert warning">"Labels overlap in {step_numbers(crowded)}. Drag them apart first."</p>
  }
}

view StageChoice() {
  <label>
    "Stages"
    <select
      value="{viewing.stage_to_print.map(at => "{at}") else "all"}"
      on.change={viewing.choose_stage_to_print(value.to_int().map(at => Size(at)))}
    >
      <option value="all">"Every stage"</option>
      for strip in desk.strips key strip.stage {
        <option value="{strip.stage}">{strip.stage_title}</option>
      }
    </select>
  </label>
}

view Settings() {
  <label>
    "Paper"
    <select value={desk.work.paper} on.change={desk.change(it => it.paper = value)}>
      for paper in Paper.all { <option value={paper.name}>{paper.label}</option> }
    </select>
  </label>
  <label>
    <input
      type="checkbox"
      checked={desk.work.prints_every_key}
      on.change={desk.change(it => it.prints_every_key = checked)}
    />
    "Cover the whole keyboard"
  </label>
  <label>
    <input
      type="checkbox"
      checked={desk.work.lists_steps}
      on.change={desk.change(it => it.lists_steps = checked)}
    />
    "List the steps"
  </label>
  <label><input type="checkbox" checked={edit @is_gray}/>"Preview in gray"</label>
}

view Instructions(needs_glue: Bool) {
  <ol class="muted">
    <li>"Print in landscape at 100%, and not “fit to page”. Thin card stands best."</li>
    <li>"Check each sheet’s ruler with a real one."</li>
    <li>"Cut on the solid outline."</li>
    if needs_glue {
      <li>"Glue each piece over the tab before it, so that the diamonds are whole."</li>
    }
    <li>"Fold the foot back, and stand the strip behind the keys."</li>
  </ol>
}
