// Every variant's strip, side by side, and a table of their rates.
import fields
import extra/data_table
import ../desk
import ../rules/beats
import ../rules/captions { step_numbers }
import ../rules/comparison
import ../rules/curves { in_mm }
import ../rules/layout { Strip }
import ../rules/notes { Span }
import ./drawing { Drawing }

// `on.open` comes once a variant has been opened for editing.
pub view Compare(on.open) {
  live strips = desk.work.variants.map(variant => layout.lay_out(variant, desk.keyboard))

  keys = comparison.common_keys(@strips) else return

  <div class="compare">
    <div class="gallery">
      for at, strip in @strips key at {
        <StripCard
          strip={strip}
          keys={keys}
          on.open={
            desk.open_variant(at)
            on.open()
          }
        />
      }
      if @strips.size == 1 {
        <div class="empty">
          <p>
            "Make a copy, give it another pitch, temperament or order, and see the two together here."
          </p>
          <button
            on.click={
              desk.add_variant(desk.variant)
              on.open()
            }
          >
            "Copy this variant"
          </button>
        </div>
      }
    </div>
    <Rates/>
  </div>
}

view StripCard(strip: Strip, keys: Span, on.open) {
  left = strip.keyboard.tail_left(keys.first)
  width = strip.keyboard.tail_right(keys.last) - left

  <article class="strip-card">
    <svg
      viewBox="{in_mm(left)} 0 {in_mm(width)} {in_mm(layout.face_height)}"
      role="img"
      aria-label={strip.title}
    >
      <Drawing strip={strip} keys={keys}/>
    </svg>
    <footer class="row">
      <span class="tally">{strip.figures.size.with_noun("step", "steps")}</span>
      if not strip.flagged().is_empty() {
        <span class="tally badge danger">"{strip.flagged().size} flagged"</span>
      }
      <button class="small end" aria-label="Edit {strip.title}" on.click={on.open()}>"Edit"</button>
    </footer>
  </article>
}

data Row { name: Text, interval: Span }
Row is fields.Fields

fn row_for(interval: Span) -> Row {
  (low, high) = (interval.first, interval.last)
  Row { name: "{notes.name(low)} – {notes.name(high)}, {beats.interval_name(low, high)}", interval }
}

// A variant's column has its position for a name.
fn column_for(at: Size, title: Str) -> data_table.Column {
  data_table.column("{at}", title, has_data: false)
}

view Rates() {
  live variants = desk.work.variants
  live rows = comparison.intervals(@variants).map(row_for)
  live columns = [data_table.column("name", "Interval", sortable: false)]
    + List.filled_by(@variants.size, at => column_for(at, @variants[at].title()))
  live table = data_table.table(@rows, row => row.name, @columns, is_paged: false)

  <section class="rates card stack">
    <h2>"Beats a second"</h2>
    <data_table.Table table={@table} label="Beats a second" empty="No variant has an interval yet.">
      view cell(row, field) {
        if field.to_int() is some(at) and @variants.get(at) is some(variant) {
          numbers = comparison.steps_using(variant, row.interval)
          <span class="rate" class.unused={numbers.is_empty()}>
            {beats.between(variant.tuning, row.interval.first, row.interval.last).label()}
          </span>
          " "
          <small class="muted">
            if numbers.is_empty() { "not used" } else { {step_numbers(numbers)} }
          </small>
        } else {
          {row.name}
        }
      }
    </data_table.Table>
  </section>
}
