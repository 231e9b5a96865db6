// Every variant's strips, side by side, and a table of their rates.
import fields
import extra/data_table
import ../desk
import ../rules/beats
import ../rules/captions { step_numbers }
import ../rules/comparison
import ../rules/curves { in_mm }
import ../rules/layout { Strip }
import ../rules/notes { Span }
import ./drawing { Drawing }

// `on.open` comes once a variant has been opened for editing.
pub view Compare(on.open) {
  live laid_out = desk.work.variants.map(variant => layout.lay_out(variant, desk.keyboard))

  keys = comparison.common_keys(@laid_out.flatten()) else return

  <div class="compare">
    <div class="gallery">
      for at, strips in @laid_out key at {
        <StripCard
          strips={strips}
          keys={keys}
          on.open={
            desk.open_variant(at)
            on.open()
          }
        />
      }
      if @laid_out.size == 1 {
        <div class="empty">
          <p>
            "Make a copy, give it another pitch, temperament or order, and see the two together here."
          </p>
          <button
            on.click={
              desk.add_variant(desk.variant)
              on.open()
            }
          >
            "Copy this variant"
          </button>
        </div>
      }
    </div>
    <Rates/>
  </div>
}

view StripCard(strips: [Strip], keys: Span, on.open) {
  left = desk.keyboard.tail_left(keys.first)
  width = desk.keyboard.tail_right(keys.last) - left
  flagged = strips.sum(strip => strip.flagged().size)

  <article class="strip-card">
    for strip in strips key strip.stage {
      <svg
        viewBox="{in_mm(left)} 0 {in_mm(width)} {in_mm(layout.face_height)}"
        role="img"
        aria-label={strip.whole_title()}
        data-stage={strip.stage + 1}
      >
        <Drawing strip={strip} keys={keys}/>
      </svg>
    }
    <footer class="row">
      <span class="tally">
        {strips.sum(strip => strip.figures.size).with_noun("step", "steps")}
      </span>
      if flagged > 0 { <span class="tally badge danger">"{flagged} flagged"</span> }
      <button class="small end" aria-label="Edit {strips[0].title}" on.click={on.open()}>
        "Edit"
      </button>
    </footer>
  </article>
}

data Row { name: Text, interval: Span }
Row is fields.Fields

fn row_for(interval: Span) -> Row {
  (low, high) = (interval.first, interval.last)
  Row { name: "{notes.name(low)} – {notes.name(high)}, {beats.interval_name(low, high)}", interval }
}

// A variant's column has its position for a name.
fn column_for(at: Size, title: Str) -> data_table.Column {
  data_table.column("{at}", title, has_data: false)
}

view Rates() {
  live variants = desk.work.variants
  live rows = comparison.intervals(@variants).map(row_for)
  live columns = [data_table.column("name", "Interval", sortable: false)]
    + List.filled_by(@variants.size, at => column_for(at, @variants[at].title()))
  live table = data_table.table(@rows, row => row.name, @columns, is_paged: false)

  <section class="rates card stack">
    <h2>"Beats a second"</h2>
    <data_table.Table table={@table} label="Beats a second" empty="No variant has an interval yet.">
      view cell(row, field) {
        if field.to_int() is some(at) and @variants.get(at) is some(variant) {
          numbers = comparison.steps_using(variant, row.interval)
          <span class="rate" class.unused={numbers.is_empty()}>
            {beats.between(variant.tuning, row.interval.first, row.interval.last).label()}
          </span>
          " "
          <small class="muted">
            if numbers.is_empty() { "not used" } else { {step_numbers(numbers)} }
          </small>
        } else {
          {row.name}
        }
      }
    </data_table.Table>
  </section>
}
