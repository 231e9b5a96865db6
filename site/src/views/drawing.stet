// Draws a strip in SVG, where one unit is a millimeter along the keyboard. The editor and the
// printed sheets use these same views.
import ../rules/captions { Caption }
import ../rules/curves { in_mm }
import ../rules/extent
import ../rules/key_marks { KeyFlag }
import ../rules/labels { Figure, baseline }
import ../rules/layout { Strip, face_height }
import ../rules/lettering
import ../rules/notes { Note, Span }
import ../rules/sequence { Action }
import ../rules/titles

const ink_count = 8

pub fn ink(step_number: Int) -> Int { (step_number - 1) % ink_count }

pub table kind(action: Action) -> Literal {
  :tune(_)   => "tune"
  :check(_)  => "check"
  :remind(_) => "remind"
}

pub view Drawing(strip: Strip, keys: Span) {
  live figures = extent.figures_above(strip, keys)

  <Face strip={strip} keys={keys}/>
  for figure in @figures key figure.caption.step.id { <Arc figure={figure}/> }
  for figure in @figures key figure.caption.step.id { <Label figure={figure}/> }
}

// The paper, with its title and the names of its keys.
pub view Face(strip: Strip, keys: Span) {
  left = strip.keyboard.tail_left(keys.first)
  width = strip.keyboard.tail_right(keys.last) - left

  <rect class="paper" x={in_mm(left)} width={in_mm(width)} height={in_mm(face_height)}/>
  <Title strip={strip}/>
  for note in keys.first..=keys.last {
    <KeyMark strip={strip} note={note}/>
  }
}

view Title(strip: Strip) {
  x = in_mm(strip.keyboard.tail_left(extent.used_keys(strip).first) + layout.edge_padding)

  <text class="strip-title" x={x} y="7.4" font-size={in_mm(titles.type_size(strip))}>
    {strip.title}
    if not strip.stage_title.is_empty() {
      " · " <tspan class="strip-stage">{strip.stage_title}</tspan>
    }
  </text>
  <text class="strip-tuning" x={x} y="11.8">"{strip.tuning} · rates in beats a second"</text>
}

// Under a key's name is the number of the step that sets it, so nobody has to trace an arc for
// that. One from an earlier stage has no disc. Over the name is its flag, which is too low for any
// label to cover.
view KeyMark(strip: Strip, note: Note) {
  is_fork = note == strip.fork
  (left, right) = (strip.keyboard.tail_left(note), strip.keyboard.tail_right(note))
  x = in_mm(strip.keyboard.mark(note))
  height = in_mm(face_height - baseline)

  <g
    class="key-mark"
    class.black={notes.is_black(note)}
    class.fork={is_fork}
    data-note={notes.name(note)}
    transform="translate(0 {in_mm(baseline)})"
  >
    <rect x={in_mm(left)} width={in_mm(right - left)} height={height}/>
    <circle class="dot" cx={x} r="0.9"/>
    if key_marks.flag(strip.figures, note) is some(flag) { <Pennant flag={flag} x={x}/> }
    <text x={x} y="11.2">{notes.name(note)}</text>
    <path d="M {x} {height} v -5"/>
    if is_fork {
      <text class="set-by" x={x} y="15.9" font-size="2.8">"FORK"</text>
    } else if strip.key_number(note) is some(:this_stage(number)) {
      size = lettering.bold_size_to_fit("{number}", 2800, 4200)
      <circle class="disc ink-{ink(number)}" cx={x} cy="14.9" r="2.4"/>
      <text class="set-by on-disc" x={x} y="15.9" font-size={in_mm(size)}>"{number}"</text>
    } else if strip.key_number(note) is some(:earlier_stage(number)) {
      <text class="set-by earlier" x={x} y="15.9" font-size="3">"{number}"</text>
    }
  </g>
}

// Its shape tells it from a step's disc without color, and it fits the narrowest key.
view Pennant(flag: KeyFlag, x: F64) {
  size = lettering.bold_size_to_fit(flag.label(), 3200, 6600)

  <g class="key-flag" transform="translate({x} 2)">
    <polygon points="-4.2,0 4.4,0 3,2.1 4.4,4.2 -3.7,4.2 -3.7,5.6 -4.2,5.6"/>
    <text x="-0.5" y={2.1 + in_mm(size) * 0.36} font-size={in_mm(size)}>{flag.label()}</text>
  </g>
}

pub view Arc(figure: Figure, ...g) {
  <g
    class="arc {kind(figure.caption.step.action)} ink-{ink(figure.caption.number)}"
    data-step={figure.caption.number}
    ...
  >
    <path class="curve" d={curves.arc(figure)}/>
    if curves.leader(figure) is some(leader) { <path class="leader" d={leader}/> }
    if figure.caption.step.action is :tune(_) {
      <path
        class="arrow"
        d="M -0.4 0 l -4.6 -1.6 l 0.9 1.6 l -0.9 1.6 z"
        transform={curves.arrow_transform(figure)}
      />
    }
  </g>
}

pub view Label(figure: Figure, ...g) {
  (caption, frame) = (figure.caption, figure.label)
  beside_badge = in_mm(labels.badge_width)
  headline_size =
    lettering.bold_size_to_fit(caption.headline(), labels.headline_size, labels.headline_width)
  <g
    class="label {kind(caption.step.action)} ink-{ink(caption.number)}"
    data-step={caption.number}
    transform="translate({in_mm(frame.left())} {in_mm(frame.top())})"
    font-size={in_mm(labels.small_size)}
    ...
  >
    <rect
      class="plate"
      width={in_mm(frame.width)}
      height={in_mm(frame.height)}
      rx={if caption.step.action is :tune(_) { 2.4 } else { 0.4 }}
    />
    <Badge caption={caption}/>
    <text class="headline" x={beside_badge} y="4.1" font-size={in_mm(headline_size)}>
      {caption.headline()}
    </text>
    <text class="subject" x={beside_badge} y="7.3">{caption.subject()}</text>
    for at, line in figure.lines key at {
      y = labels.heading_height + (at + 1) * labels.line_height - labels.label_padding
      <text class="wording" x={in_mm(labels.label_padding)} y={in_mm(y)}>{line}</text>
    }
    if caption.notice_line() is some(line) {
      if caption.flag() is none {
        <text class="remark" x={beside_badge} y={in_mm(frame.height) - 1.6}>{line}</text>
      } else {
        <g class="flag" transform="translate(0 {in_mm(frame.height)})">
          <rect x="0.7" y="-4.4" width={in_mm(frame.width) - 1.4} height="3.7" rx="1.7"/>
          <path d="M 3 -1.1 v -2.8 l 2.6 0.9 l -2.6 0.9"/>
          <text x={beside_badge} y="-1.6">{line}</text>
        </g>
      }
    }
  </g>
}

// A tuning step's number is in a solid disc and any other's in an open square, which tells them
// apart without color.
view Badge(caption: Caption) {
  <g class="step-number" transform="translate(4 4.4)">
    if caption.step.action is :tune(_) {
      <circle r="2.8"/>
    } else {
      <rect x="-2.5" y="-2.5" width="5" height="5"/>
    }
    <text y="1.15" font-size={if caption.number < 100 { 3.3 } else { 2.6 }}>
      "{caption.number}"
    </text>
  </g>
}
