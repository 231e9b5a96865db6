// These tests do what the sheets tell the tuner to do, in Chromium's print layout: put the left end
// at the key that the foot names, and lay each cut edge on the dotted line before it. Then they
// measure against a model of the piano, which shares no code with the page's own keyboard.
import random
import test_tabs { BoundingBox, BrowserTab, css }
import ../helpers { in_one_stage, in_stages, muddle, open_with, pixels_per_mm }
import ../rules/book { Book }
import ../rules/keyboard { Keyboard }
import ../rules/notes { Note, named }
import ../rules/sequence { Pair, Pin, Step }
import ../rules/starters { Starter }
import ../rules/variant { Variant }

with test_tabs

// In millimeters, as is every length here.
const tolerance = 0.05

// Chromium rounds a letter's box out to a whole unit, which here is a millimeter.
const lettering_tolerance = 0.5

// The left side of a key's tail on the real piano. The key after the last is its right end.
fn tail_edge(piano: Keyboard, number: Int) -> F64 {
  white = F64(piano.width) / 1000.0 / (if piano.compass == :to_c8 { 52.0 } else { 50.0 })
  if number == 1 { return 0.0 }
  if number == 89 { return 52.0 * white }
  if number == 86 and piano.compass == :to_a7 { return 50.0 * white }

  // Key 4 is C1, which has two white keys below it.
  (octaves, above_c) = (F64((number - 4).floor_div(12)), F64((number - 4).floor_mod(12)))
  from_c = if above_c < 5.0 { above_c * 3.0 / 5.0 } else { 3.0 + (above_c - 5.0) * 4.0 / 7.0 }
  (2.0 + octaves * 7.0 + from_c) * white
}

fn tail_middle(piano: Keyboard, note: Note) -> F64 {
  (tail_edge(piano, note) + tail_edge(piano, note + 1)) / 2.0
}

// A piece once it's glued. It shows from `left` to `right`, measured from the piano's left end.
data Glued { sheet: Int, cut: BoundingBox, left: F64, right: F64 }

fn on_sheet(sheet: Int, selector: Str) -> Text { css("[data-sheet='{sheet}'] {selector}") }

// Where each match ends up: along the piano, and down from the strip's top.
fn Glued.measure(self, tab: BrowserTab, selector: Str) -> List<BoundingBox> {
  tab.bounding_boxes(on_sheet(@sheet, selector)).map(box => BoundingBox {
    x: @left + (box.x - @cut.x) / pixels_per_mm,
    y: (box.y - @cut.y) / pixels_per_mm,
    width: box.width / pixels_per_mm,
    height: box.height / pixels_per_mm,
  })
}

fn middle(box: BoundingBox) -> F64 { box.x + box.width / 2.0 }

fn bottom(box: BoundingBox) -> F64 { box.y + box.height }

fn first_key(tab: BrowserTab) -> Note {
  (_, some(rest)) = tab.texts(on_sheet(1, ".placing"))[0].cut_text("left side of ")
    else panic("the foot doesn't say where the strip goes")
  named(rest.cut(',').0)
}

fn glue(tab: BrowserTab, piano: Keyboard) -> List<Glued> {
  var pieces = List<Glued>(), left = tail_edge(piano, first_key(tab))
  count = tab.count(css(".leaf"))
  for sheet in 1..=count {
    cut = tab.bounding_box(on_sheet(sheet, ".cut"))
    end = if sheet < count {
      tab.bounding_box(on_sheet(sheet, ".join")).x
    } else {
      cut.x + cut.width
    }

    right = left + (end - cut.x) / pixels_per_mm
    pieces.push(Glued { sheet, cut, left, right })
    left = right
  }

  pieces
}

// This starts above the bottom of the keyboard, and has arcs that cross joins in both directions.
fn wide_lesson() -> Variant {
  var made = in_one_stage("A4>D♯2 D♯2>G6 G6-A4")
  made.append(:remind(named("G♯3")), wording: "Mute the outer strings")
  made
}

// Every paper with both compasses, and then the usual strip, and one that covers 85 keys.
fn printouts() -> List<Book> {
  var books = List<Book>()
  for (paper, of_88, of_85) in [
    (Paper.a4, 1_222_500, 1400 * mm),
    (:letter, 1400 * mm, 1_181_300),
    (:legal, 900 * mm, 1_190_000),
    (:a3, 1_231_900, 900 * mm),
  ] {
    for piano in [Keyboard { width: of_88 }, Keyboard { width: of_85, compass: :to_a7 }] {
      books.push(Book { keyboard: piano, paper, variants: [wide_lesson()] })
    }
  }

  books.push(Book { paper: :letter, variants: [Starter.circle.variant()] })
  books.push(Book { ..books[3], prints_every_key: true })
  books
}

// Returns the last key of the strip.
fn expect_true_keys(tab: BrowserTab, piano: Keyboard) -> Int {
  var note: Int = first_key(tab)
  for piece in glue(tab, piano) {
    name = ".key-mark > text:not(.set-by)"
    (words, names) = (tab.texts(on_sheet(piece.sheet, name)), piece.measure(tab, name))
    (dots, ticks) = (piece.measure(tab, ".dot"), piece.measure(tab, ".key-mark path"))
    for at, outline in piece.measure(tab, ".key-mark rect") {
      // The next piece covers the key that's on the tab.
      if middle(outline) > piece.right { break }
      expect words[at] == notes.name(note)
      expect outline.x.is_near(tail_edge(piano, note), tolerance)
      expect (outline.x + outline.width).is_near(tail_edge(piano, note + 1), tolerance)
      expect middle(dots[at]).is_near(tail_middle(piano, note), tolerance)
      expect middle(ticks[at]).is_near(tail_middle(piano, note), tolerance)
      expect middle(names[at]).is_near(tail_middle(piano, note), lettering_tolerance)
      note += 1
    }

    expect piece.right.is_near(tail_edge(piano, note), tolerance)
  }

  note - 1
}

test "each key's dot, name, tick and outline are over that key, from wherever the strip starts" {
  set_time_limit(180s)
  book = printouts()[each(0..printouts().size)]
  tab = open_with(book, at: :paper)
  expect (first_key(tab) == 1) == book.prints_every_key
  last = expect_true_keys(tab, book.keyboard)
  if book.prints_every_key { expect last == named("A7") }
}

test "each stage's keys and arcs line up across its joins, though it doesn't reach the fork" {
  set_time_limit(180s)
  lesson = in_stages([("", "A4>A3"), ("", "A3>A♯0"), ("", "A7>C5")])
  book = Book { ..printouts()[each(0, 3, 4, 6, 9)], variants: [lesson] }
  (tab, piano) = (open_with(book, at: :preview), book.keyboard)
  for (stage, low, high) in [(2, "A♯0", "A3"), (3, "C5", "A7")] {
    tab.type("Stages", "Stage {stage} of 3")
    tab.set_printing(true)
    ends = [first_key(tab), expect_true_keys(tab, piano)].map(note => notes.name(note))
    expect ends == (if book.prints_every_key { ["A0", "A7"] } else { [low, high] })
    pieces = glue(tab, piano)
    expect pieces.size > 1
    arc = unbroken(tab, pieces, ".curve")
    expect arc.x.is_near(tail_middle(piano, named(low)), tolerance)
    expect (arc.x + arc.width).is_near(tail_middle(piano, named(high)), tolerance)
    tab.set_printing(false)
  }
}

test "the dotted line, the diamonds and the tab agree, and every sheet has a true ruler" {
  set_time_limit(180s)
  book = printouts()[each(0..printouts().size)]
  tab = open_with(book, at: :paper)
  pieces = glue(tab, book.keyboard)
  expect pieces.size > 1
  for at, piece in pieces {
    expect piece.measure(tab, ".metric")[0].width.is_near(200.0, tolerance)
    expect piece.measure(tab, ".imperial")[0].width.is_near(7.0 * 25.4, tolerance)

    next = pieces.get(at + 1) else break
    (cut, line) = (piece.measure(tab, ".cut")[0], piece.measure(tab, ".join")[0])
    expect line.width < tolerance and line.height.is_near(cut.height, tolerance)
    expect piece.measure(tab, ".overlap")[0].x.is_near(line.x, tolerance)
    expect (cut.x + cut.width).is_near(line.x + 12.0, tolerance)

    beneath = piece.measure(tab, ".join ~ .diamond")
    on_top = next.measure(tab, "svg > .diamond")
    expect beneath.size == 2 and on_top.size == 2
    for which, diamond in beneath {
      expect middle(diamond).is_near(line.x, tolerance) and coincide(diamond, on_top[which])
    }
  }
}

fn coincide(a: BoundingBox, b: BoundingBox) -> Bool {
  [a.x - b.x, a.y - b.y, a.width - b.width, a.height - b.height].all(gap => gap.abs() < tolerance)
}

// Where a part of a step is on the glued strip. It has to be in the same place on every piece that
// it reaches over, or it would break at a join.
fn unbroken(tab: BrowserTab, pieces: [Glued], selector: Str) -> BoundingBox {
  first = pieces.first_where(piece => tab.count(on_sheet(piece.sheet, selector)) > 0)
    else panic("no sheet has this part")
  box = first.measure(tab, selector)[0]
  expect pieces[0].left < box.x and box.x + box.width < pieces[pieces.size - 1].right
  for piece in pieces {
    if piece.left < box.x + box.width and box.x < piece.right {
      expect coincide(piece.measure(tab, selector)[0], box)
    }
  }

  box
}

test "arcs and labels carry on across joins, and each arc lands on its own two keys" {
  set_time_limit(180s)
  book = printouts()[each(0..printouts().size)]
  (tab, piano) = (open_with(book, at: :paper), book.keyboard)
  pieces = glue(tab, piano)
  dot = pieces[0].measure(tab, ".dot")[0]
  baseline = dot.y + dot.height / 2.0
  for at, step in book.variant().steps {
    of_step = "[data-step='{at + 1}']"
    (from, to) = step.action.ends()
    arc = unbroken(tab, pieces, "{of_step} .curve")
    expect arc.x.is_near(tail_middle(piano, min(from, to)), tolerance)
    expect (arc.x + arc.width).is_near(tail_middle(piano, max(from, to)), tolerance)
    expect (arc.y + arc.height).is_near(baseline, tolerance)

    plate = unbroken(tab, pieces, "{of_step} .plate")
    expect (plate.y + plate.height / 2.0).is_near(arc.y, tolerance)
    if step.action is not :tune(_) { continue }

    // An arrow stops just short of the middle of its dot.
    arrow = unbroken(tab, pieces, "{of_step} .arrow")
    expect arrow.overlaps(BoundingBox { ..dot, x: tail_middle(piano, to) - dot.width / 2.0 })

    of_key = "[data-note='{notes.name(to)}']"
    expect middle(unbroken(tab, pieces, "{of_key} .disc"))
      .is_near(tail_middle(piano, to), tolerance)
    number = unbroken(tab, pieces, "{of_key} .set-by")
    expect middle(number).is_near(tail_middle(piano, to), lettering_tolerance)
    expect tab.texts(css(".leaf {of_key} .set-by"))[0] == "{at + 1}"
  }
}

test "a step's number, rate, wording and flag are printed inside its own label" {
  set_time_limit(120s)
  var made = wide_lesson()
  made.remove(made.steps[0].id)
  tab = open_with(Book { variants: [made] }, at: :paper)
  expect tab.is_visible(css(".leaf .flag")) and tab.is_visible(css(".leaf .wording"))
  for number in 1..=made.steps.size {
    label = ".leaf .label[data-step='{number}']"
    plates = tab.bounding_boxes(css("{label} .plate"))
    for at, whole in tab.bounding_boxes(css(label)) { expect coincide(whole, plates[at]) }
  }
}

test "a sharp's name and number are printed above the black key that stands in front of them" {
  tab = open_with(Book { variants: [in_one_stage("A4>C♯4")] }, at: :paper)
  piece = glue(tab, Keyboard {})[0]
  fold_line = piece.measure(tab, ".fold")[0].y
  words = "[data-note='C♯4'] text"
  expect tab.texts(on_sheet(1, words)) == ["C♯4", "1"]
  for box in piece.measure(tab, words) { expect fold_line - bottom(box) >= 13.0 }
}

// Boxes leave out the thickness of lines.
const half_a_line = 0.2

// Whatever a key has besides its outline, its dot and its tick is there to be read.
fn expect_readable_key(tab: BrowserTab, piano: Keyboard, piece: Glued, fold_line: F64, note: Note) {
  parts = "[data-note='{notes.name(note)}'] > :not(rect, .dot, path)"
  boxes = piece.measure(tab, parts)
  expect not boxes.is_empty()
  for box in boxes {
    expect fold_line - bottom(box) >= 13.0 + half_a_line
    expect box.x - tail_edge(piano, note) >= half_a_line
    expect tail_edge(piano, note + 1) - (box.x + box.width) >= half_a_line
  }

  if boxes.size == 1 { return }
  apart = piece.measure(tab, "{parts}:not(.on-disc)")
  for at, box in apart { expect not apart[..at].any(other => box.overlaps(other)) }
}

fn expect_readable_keys(tab: BrowserTab, piano: Keyboard) {
  for piece in glue(tab, piano) {
    fold_line = piece.measure(tab, ".fold")[0].y
    for box in piece.measure(tab, ".key-mark > :is(rect, path)") {
      expect bottom(box).is_near(fold_line, tolerance)
    }

    for note in 1..=88 {
      if piece.left < tail_middle(piano, note) < piece.right {
        expect_readable_key(tab, piano, piece, fold_line, note)
      }
    }
  }
}

test "all that a key says is clear of the black keys, and its outline and tick reach the fold" {
  set_time_limit(180s)
  book = printouts()[each(0..printouts().size)]
  expect_readable_keys(open_with(book, at: :paper), book.keyboard)
}

test "a sheet has room for its piece, a foot of 25 mm with its words, and the ruler" {
  set_time_limit(120s)
  (paper, height) = each((Paper.a4, 210.0), (:letter, 215.9), (:legal, 215.9), (:a3, 297.0))
  tab = open_with(Book { paper, variants: [wide_lesson()] }, at: :paper)
  piece = glue(tab, Keyboard {})[0]
  (fold_line, cut) = (piece.measure(tab, ".fold")[0].y, bottom(piece.measure(tab, ".cut")[0]))
  expect cut - fold_line >= 25.0
  for line in piece.measure(tab, ".foot text") { expect fold_line < line.y and bottom(line) < cut }

  sheet = piece.measure(tab, ".sheet-drawing")[0]
  expect sheet.height + 2.0 * 12.0 <= height
  for box in piece.measure(tab, ":is(.ruler, .ruler + g)") {
    expect cut + 1.0 < box.y and bottom(box) < bottom(sheet)
  }
}

test "a later stage's numbers fit the narrowest keys, and its foot's words fit the shortest strip" {
  set_time_limit(120s)
  piano = Keyboard { width: 900 * mm }
  lesson = in_stages([("", "A4>A♯0 A4>B0"), ("", "A0>C1")])
  tab = open_with(Book { keyboard: piano, variants: [lesson] }, at: :preview)
  tab.type("Stages", "Stage 2 of 2")
  tab.set_printing(true)
  expect tab.texts(css(".earlier")) == ["1", "2"]
  expect_readable_keys(tab, piano)
  piece = glue(tab, piano)[0]
  (fold_line, cut) = (piece.measure(tab, ".fold")[0].y, bottom(piece.measure(tab, ".cut")[0]))
  lines = piece.measure(tab, ".foot text")
  expect lines.size == 6
  for line in lines {
    expect fold_line < line.y and bottom(line) < cut and line.x + line.width < piece.right
  }
}

// Steps among a few notes, with their labels left alone, piled up, or dragged past an edge. The
// tallest label has wide letters that wrap badly.
fn jumble(edit dice: random.Rng, steps: Int) -> Variant {
  var made = Variant("Jumble")
  lowest = 1 + dice.below(46)
  for _ in 0..steps {
    from = dice.below(15)
    two = Pair { from: lowest + 3 * from, to: lowest + 3 * ((from + 1 + dice.below(14)) % 15) }
    wording: Text = "{"音".repeat(11)} ".repeat(dice.below(9))
    id = made.append(if dice.below(3) == 0 { :check(two) } else { :tune(two) }, wording: wording)
    up = i32([-200 * mm, 0, 40 * mm][dice.below(3)])
    if dice.below(4) > 0 { made.pin(id, Pin { across: 0, up }) }
  }

  made
}

// Such as "C4 2+", from the bass up.
fn flags_due(steps: [Step]) -> List<Text> {
  var done: List<Note> = [named("A4")], numbers = List.filled(89, List<Int>())
  for at, step in steps {
    (from, to) = step.action.ends()
    needed: List<Note> = if step.action is :check(_) { [from, to] } else { [from] }
    if needed.first_where(note => not done.has(note)) is some(note) { numbers[note].push(at + 1) }
    if step.action is :tune(_) { done.push(to) }
  }

  var due = List<Text>()
  for note in 1..=88 {
    least = numbers[note].min() else continue
    due.push("{notes.name(note)} {least}{if numbers[note].size > 1 { "+" } else { "" }}")
  }

  due
}

// The flags that show on the glued strip, each with the key of the piano that it stands behind.
fn flags_in_view(tab: BrowserTab, piano: Keyboard) -> List<Text> {
  var seen = List<Text>()
  for piece in glue(tab, piano) {
    words = tab.texts(on_sheet(piece.sheet, ".key-flag"))
    if words.is_empty() { continue }
    covers = piece.measure(tab, ":is(.label, .arc, .overlap, .diamond)")
    for at, box in piece.measure(tab, ".key-flag") {
      if covers.any(cover => cover.overlaps(box)) { continue }
      for note in 1..=88 {
        if tail_edge(piano, note) < box.x and box.x + box.width < tail_edge(piano, note + 1) {
          seen.push("{notes.name(note)} {words[at]}")
        }
      }
    }
  }

  seen
}

test "just the keys that a flag names have one in full view, wherever the labels are" {
  set_time_limit(240s)
  (at, steps) = each((0, 3), (1, 8), (3, 15), (5, 30), (7, 120))
  var dice = random.new(at)
  book = Book { ..printouts()[at], variants: [jumble(edit dice, steps)] }
  due = flags_due(book.variant().steps)
  expect not due.is_empty()
  expect flags_in_view(open_with(book, at: :paper), book.keyboard) == due
}

test "on the narrowest keyboard, every key has room for its name, its number and its flag" {
  set_time_limit(240s)
  (piano, paper) = (Keyboard { width: 900 * mm }, Paper.all[each(0..4)])
  book = Book { keyboard: piano, paper, variants: [muddle()], prints_every_key: true }
  tab = open_with(book, at: :paper)
  expect flags_in_view(tab, piano) == ["C4 2+", "E4 4"]
  expect_readable_keys(tab, piano)
}

test "at 1225 mm, the printed marks of an octave are 164.9 mm apart" {
  tab = open_with(Book { paper: :a3, variants: [muddle()] }, at: :paper)
  dots = glue(tab, Keyboard {})[0].measure(tab, ":is([data-note='A3'], [data-note='A4']) .dot")
  expect (middle(dots[1]) - middle(dots[0])).to_fixed(1) == "164.9"
}

// The number is white, so any of it that's off its disc is lost on a white key.
test "the number of the step that sets a key fits its disc, however long it is" {
  set_time_limit(180s)
  number = each(8, 88, 200, 1000)
  made = in_one_stage("A4 ".repeat(number - 1) + "A4>D4")
  tab = open_with(Book { variants: [made] }, at: :paper)
  (disc, digits) = (css(".leaf .disc"), css(".leaf .on-disc"))
  expect tab.texts(digits)[0] == "{number}"
  spare = tab.bounding_boxes(disc)[0].width - tab.bounding_boxes(digits)[0].width
  expect spare / pixels_per_mm >= 2.0 * half_a_line
}
