// One printed sheet: a piece of the strip with its tab and foot, and a ruler. The drawing is sized
// in millimeters and has one unit to each, which is what makes it true size.
import ../rules/curves { in_mm }
import ../rules/keyboard { inch, mm }
import ../rules/layout { Strip }
import ../rules/lettering
import ../rules/notes { Span }
import ../rules/sheets { Paper, Piece }
import ./drawing { Drawing }

// The heights of a sheet's parts, in millimeters. Together they fit inside the margins of A4.
const sheet_height = 184.0
const piece_top = 11.0
const ruler_top = 175.0
const fold = in_mm(layout.face_height)
const piece_height = in_mm(layout.face_height + layout.foot_height)

// `keys` are those of the whole strip.
pub view Sheet(strip: Strip, keys: Span, piece: Piece, number: Int, count: Int, paper: Paper) {
  room = in_mm(paper.room())
  range = "{notes.name(piece.keys.first)} to {notes.name(piece.keys.last)}"
  heading = "Sheet {number} of {count} · {range} · {strip.whole_title()}"
  heading_size = in_mm(lettering.bold_size_to_fit(heading, 4 * mm, paper.room()))

  <svg
    class="sheet-drawing"
    width="{room}mm"
    height="{sheet_height}mm"
    viewBox="0 0 {room} {sheet_height}"
    role="group"
    aria-label="Sheet {number}"
  >
    <text class="sheet-heading" y="4" style.font-size="{heading_size}px">{heading}</text>
    <text x="0" y="9">"✂ Cut on the solid outline. Fold on the dash-dot line."</text>
    <text class="measured right" x={room} y="9">
      "{strip.tuning} · {in_mm(strip.keyboard.width)} mm from {strip.keyboard.compass.label}"
    </text>
    <g transform="translate(0 {piece_top})">
      <Cutout strip={strip} keys={keys} piece={piece} number={number}/>
    </g>
    <Ruler/>
  </svg>
}

view Cutout(strip: Strip, keys: Span, piece: Piece, number: Int) {
  width = in_mm(piece.cut_width())

  // An inner svg clips the strip to this piece.
  <svg width={width} height={piece_height}>
    <g transform="translate({in_mm(piece.printed_at(0))} 0)">
      <Drawing strip={strip} keys={piece.keys_with_tab()}/>
      <FootNotes strip={strip} keys={keys}/>
    </g>
    <path class="fold" d="M 0 {fold} H {width}"/>
    if piece.has_tab { <Tab x={in_mm(piece.join_at())} next={number + 1}/> }
    if number > 1 { <Diamonds/> }
  </svg>
  <rect class="cut" width={width} height={piece_height}/>
}

// The strip shows faintly on the tab, so that arcs can be matched across the join.
view Tab(x: F64, next: Int) {
  <g transform="translate({x} 0)">
    <rect class="overlap" width={in_mm(sheets.tab_width)} height={piece_height}/>
    <path class="join" d="M 0 0 V {piece_height}"/>
    <Diamonds/>
    <text class="tab-words" transform="translate(8 {fold / 2.0}) rotate(-90)">
      "Glue sheet {next} here, with its cut edge on the dotted line"
    </text>
  </g>
}

// A piece's left cut goes through these, and the tab beneath it has the halves that were cut off.
view Diamonds() {
  <path class="diamond" d="M 0 0.5 l 1.5 1.5 l -1.5 1.5 l -1.5 -1.5 z"/>
  <path class="diamond" d="M 0 {piece_height - 6.0} l 2.5 2.5 l -2.5 2.5 l -2.5 -2.5 z"/>
}

const legend: List<Text> = [
  "Round number, solid arc: tune the note that the arrow points to.",
  "Square number, dashed arc: only listen, and compare the rate.",
  "Flag on a key: that step needs it before it’s set. With a +, later ones do too.",
]

const later_legend =
  legend + ["Number on a key with no disc: that step set it, in an earlier stage."]

view FootNotes(strip: Strip, keys: Span) {
  (lines, top, spacing) = if strip.stage == 0 {
    (legend, 14.8, 4.2)
  } else {
    (later_legend, 13.6, 3.4)
  }

  x = in_mm(strip.keyboard.tail_left(keys.first) + layout.edge_padding)

  <g class="foot" transform="translate({x} {fold})">
    <text class="strong" y="5.5">
      "Fold this foot back to stand the strip, or slip it down behind the keys."
    </text>
    <text class="placing" y="9.7">
      "The left end lines up with the left side of {notes.name(keys.first)}, at the back of the key."
    </text>
    for at, line in lines key at { <text y={top + spacing * F64(at)}>{line}</text> }
  </g>
}

// Ticks up or down from the ruler's line. Each whole unit has a long one, and each half a shorter.
fn ticks(unit: Int, units: Int, parts: Int, direction: Int) -> Text {
  marks = List.filled_by(units * parts + 1, at => {
    length = if at % parts == 0 { 4 } else if at * 2 % parts == 0 { 3 } else { 2 }
    "M {in_mm(unit * at / parts)} 0 v {length * direction}"
  })

  marks.join(" ")
}

view Ruler() {
  <g class="ruler" transform="translate(1 {ruler_top})">
    <path d="M 0 0 H 200"/>
    <path class="metric" d={ticks(10 * mm, 20, 10, -1)}/>
    <path class="imperial" d={ticks(inch, 7, 8, 1)}/>
    for length in 0..=200 by 10 { <text x={length} y="-5">"{length}"</text> }
    for inches in 0..=7 { <text x={in_mm(inches * inch)} y="7.4">"{inches}"</text> }
  </g>
  <g transform="translate(208 {ruler_top})">
    <text class="strong" y="-5">"Check the scale."</text>
    <text y="-0.8">"Above: 200 mm. Below: 7 inches."</text>
    <text y="3.4">"If your ruler disagrees, print"</text>
    <text y="7.4">"again at 100%."</text>
  </g>
}
