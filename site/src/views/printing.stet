// The print preview, and the choices beside it.
import icons { Icon }
import ../desk
import ../rules/captions { step_numbers }
import ../rules/curves { in_mm }
import ../rules/entries
import ../rules/sheets { Paper }
import ./sheet { Sheet }

var is_gray = false

live keys = if desk.work.prints_every_key { desk.strip.every_key() } else { desk.strip.used_keys() }
live pieces = sheets.split(desk.keyboard, @keys, desk.work.paper)

pub view Printing() {
  <div class="printing">
    <Choices/>
    <Sheets/>
  </div>
}

pub view Sheets() {
  paper = desk.work.paper

  <div class="sheets" class.gray={@is_gray}>
    for at, piece in @pieces key at {
      <div
        class="leaf paper-{paper.name}"
        data-sheet={at + 1}
        style.--shape={F64(paper.width) / F64(paper.height)}
        style.--share={F64(paper.room()) / F64(paper.width)}
      >
        <Sheet
          strip={desk.strip}
          keys={@keys}
          piece={piece}
          number={at + 1}
          count={@pieces.size}
          paper={paper}
        />
      </div>
    }
  </div>
}

view Choices() {
  length = in_mm(@pieces.sum(piece => piece.join_at()))
  width = "{entries.show_width(desk.keyboard.width, desk.work.unit)} {desk.work.unit.label}"

  <aside class="choices card stack" aria-label="Printing">
    <h2>{@pieces.size.with_noun("sheet", "sheets")}</h2>
    <p id="print-summary">
      "The strip is {length.to_fixed(0)} mm long, for a keyboard that measures {width}."
    </p>
    <Warnings/>
    <label>
      "Paper"
      <select value={desk.work.paper} on.change={desk.change(it => it.paper = value)}>
        for paper in Paper.all { <option value={paper.name}>{paper.label}</option> }
      </select>
    </label>
    <label>
      <input
        type="checkbox"
        checked={desk.work.prints_every_key}
        on.change={desk.change(it => it.prints_every_key = checked)}
      />
      "Cover the whole keyboard"
    </label>
    <label><input type="checkbox" checked={edit @is_gray}/>"Preview in gray"</label>
    <button class="primary" on.click={Window.print()}>
      <Icon name={icons.printer}/>"Print the sheets"
    </button>
    <ol class="muted">
      <li>"Print in landscape at 100%, and not “fit to page”. Thin card stands best."</li>
      <li>"Check each sheet’s ruler with a real one."</li>
      <li>"Cut on the solid outline."</li>
      if @pieces.size > 1 {
        <li>"Glue each piece over the tab before it, so that the diamonds are whole."</li>
      }
      <li>"Fold the foot back, and stand the strip behind the keys."</li>
    </ol>
  </aside>
}

view Warnings() {
  (flagged, crowded) = (desk.strip.flagged(), desk.strip.crowded())
  past_the_end = desk.strip.past_the_end()

  if not past_the_end.is_empty() {
    <p class="alert danger">
      "This piano lacks a key in {step_numbers(past_the_end)}, so the strip runs past its end."
    </p>
  }
  if not flagged.is_empty() {
    <p class="alert danger">
      "A note isn’t set yet in {step_numbers(flagged)}. Flags are printed too."
    </p>
  }
  if not crowded.is_empty() {
    <p class="alert warning">"Labels overlap in {step_numbers(crowded)}. Drag them apart first."</p>
  }
}
