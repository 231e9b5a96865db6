// One printed page of the list of steps. Like a sheet, it has one unit to each millimeter.
import ../rules/curves { in_mm }
import ../rules/keyboard { mm }
import ../rules/lettering
import ../rules/listing { Row, line_height }
import ../rules/sheets { Paper }
import ./drawing { ink }

// Where each column starts.
const number_x = 1.0
const kind_x = 14.0
const notes_x = 36.0
const rate_x = 69.0
const wording_x = in_mm(listing.wording_left)

pub view ListPage(title: Str, tuning: Str, rows: [Row], number: Int, count: Int, paper: Paper) {
  (width, height) = (in_mm(paper.room()), in_mm(listing.page_height(paper)))
  title_size = in_mm(lettering.bold_size_to_fit(title, 5 * mm, paper.room()))

  <svg
    class="list-page"
    width="{width}mm"
    height="{height}mm"
    viewBox="0 0 {width} {height}"
    font-size={in_mm(listing.type_size)}
    role="group"
    aria-label="Page {number} of the steps"
  >
    <text class="list-title strong" x={number_x} y="5.3" font-size={title_size}>{title}</text>
    <text class="list-tuning" x={number_x} y="11.5">"{tuning} · rates in beats a second"</text>
    <text class="page-number" x={width - 1.0} y="11.5">"Page {number} of {count}"</text>
    for (x, words) in [
      (number_x, "Step"),
      (kind_x, "Kind"),
      (notes_x, "Notes"),
      (rate_x, "Rate"),
      (wording_x, "Wording"),
    ]
        key words {
      <text class="column" x={x} y="17.5">{words}</text>
    }
    <path class="thick" d="M 0 19 H {width}"/>
    for row in rows key row.caption.step.id {
      if not row.heading.is_empty() {
        <text class="list-heading strong" x={number_x} y={in_mm(row.top) - 2.0} font-size="4.4">
          {row.heading}
        </text>
      }
      <ListedStep row={row}/>
      <path d="M 0 {in_mm(row.bottom())} H {width}"/>
    }
  </svg>
}

view ListedStep(row: Row) {
  caption = row.caption
  (kind, named) = caption.kind_and_notes()

  <g
    class="listed ink-{ink(caption.number)}"
    data-step={caption.number}
    transform="translate(0 {in_mm(row.top) + 4.6})"
  >
    <text class="ordinal strong" x={number_x}>"{caption.number}"</text>
    <text x={kind_x}>{kind}</text>
    <text x={notes_x}>{named}</text>
    if caption.beat is some(beat) { <text class="strong" x={rate_x}>{beat.label()}</text> }
    for at, line in row.lines key at {
      <text class="wording" x={wording_x} y={in_mm(at * line_height)}>{line}</text>
    }
    if caption.notice_line() is some(line) {
      y = in_mm(row.lines.size * line_height)
      if caption.flag() is none {
        <text class="remark" x={wording_x} y={y}>{line}</text>
      } else {
        <g class="flag" transform="translate({wording_x} {y})">
          <polygon points="0,0.2 0,-3.2 3.4,-2.1 0.5,-1.1 0.5,0.2"/>
          <text class="strong" x="4.5">{line}</text>
        </g>
      }
    }
  </g>
}
