import test_tabs { css, role }
import ../helpers {
  enter_in, in_one_stage, in_stages, is_inside, open_with, pixels_per_mm, real_lesson,
}
import ../rules/book { Book }
import ../rules/sequence { Pair }
import ../rules/variant { Variant }

with test_tabs

fn numbers(from: Int, to: Int) -> List<Text> { List.filled_by(to - from + 1, at => "{from + at}") }

test "the list comes after the strips, with the printed stages' steps under their headings" {
  set_time_limit(180s)
  tab = open_with(Book { paper: :a3, variants: [real_lesson()] }, at: :preview)
  expect tab.count(css(".list-page")) == 0
  tab.click("List the steps")
  tab.reload()
  tab.set_printing(true)
  titles: List<Text> = [
    "Stage 1 of 3 · White keys",
    "Stage 2 of 3 · Sharps",
    "Stage 3 of 3 · Closing",
  ]
  order = css(".leaf :is(.strip-stage, .list-heading, .ordinal)")
  expect tab.texts(order)
    == titles
      + [titles[0]]
      + numbers(1, 12)
      + [titles[1]]
      + numbers(13, 20)
      + [titles[2]]
      + numbers(21, 27)
  tab.set_printing(false)

  tab.click(role(:tab, "Print"))
  tab.type("Stages", titles[1])
  expect tab.texts(css(".choices h2")) == ["1 sheet and a list of 1 page"]
  expect tab.texts(order) == [titles[1], titles[1]] + numbers(13, 20)
  expect tab.texts(css(".listed[data-step='13'] text")) == ["13", "Tune", "B3 → F♯3", "0.8 wide"]
  expect tab.texts(css(".listed[data-step='20'] text"))
    == ["20", "Check", "F♯3 with D♯4", "8.4 wide"]
}

test "the list follows the pitch, and gives wording and flags, with no heading for an only stage" {
  var made = in_one_stage("F3-A3")
  made.append(:remind(49), wording: "6.9 at A440")
  tab = open_with(Book { variants: [made], lists_steps: true })
  enter_in(tab, "Pitch in hertz", "415")
  tab.set_printing(true)
  expect tab.texts(css(".list-page text:not(.column)")) == [
    "Lesson",
    "A4 = 415 Hz · Equal temperament · rates in beats a second",
    "Page 1 of 1",
    "1",
    "Check",
    "F3 with A3",
    "6.5 wide",
    "F3 isn’t set yet",
    "2",
    "Reminder",
    "at A4",
    "6.9 at A440",
  ]
}

test "an empty stage isn't listed, and a variant with no steps has no list" {
  (steps, pages) = each(("A4>A3", 1), ("", 0))
  book = Book { variants: [in_stages([("", ""), ("", steps)])], lists_steps: true }
  tab = open_with(book, at: :paper)
  expect tab.texts(css(".list-heading")) == List.filled(pages, "Stage 2 of 2")
  expect tab.count(css(".leaf")) == 1 + pages
}

fn filled(letters: Str, length: Int) -> Text { "{letters.repeat(length).first_chars(length - 1)}." }

// Every name and wording is as long as it can be. The last stage has just a reminder, at C8.
fn fullest(letters: Str) -> Variant {
  var made = Variant(filled(letters, 48))
  for at in 0..119 {
    pair = Pair { from: 37 + at * 5 % 12, to: 37 + (at * 5 + 7) % 12 }
    made.append(if at % 3 == 0 { :check(pair) } else { :tune(pair) }, wording: filled(letters, 100))
  }

  made.append(:remind(88), wording: filled(letters, 100))
  for at in 9..=119 by 11 { made.divide_at(at, id: at) }
  for stage in 0..12 { made.rename_stage(stage, filled(letters, 32)) }
  made
}

const sentence = "Listen for a slow, even roll, and then test it. "

test "with the longest names and wording, every title and every listed step is whole" {
  set_time_limit(240s)
  (paper, letters) =
    each((Paper.a4, sentence), (Paper.letter, sentence), (:letter, "W"), (:legal, "m"), (:a3, "音"))
  made = fullest(letters)
  tab = open_with(Book { paper, variants: [made], lists_steps: true }, at: :paper)

  // A title has to end before the first join, and any sheet's heading at its margin.
  for stage in 1..=12 {
    first = ".leaf[data-stage='{stage}'][data-sheet='1']"
    expect tab.texts(css("{first} .strip-title"))
      == ["{made.name} · Stage {stage} of 12 · {filled(letters, 32)}"]
    title = tab.bounding_box(css("{first} .strip-title"))
    expect is_inside(title, tab.bounding_box(css("{first} .cut")))
    expect not tab.bounding_boxes(css("{first} :is(.label, .overlap)"))
      .any(box => box.overlaps(title))
  }

  sheet = tab.bounding_boxes(css(".sheet-drawing"))[0]
  expect tab.bounding_boxes(css(".sheet-heading")).all(box => box.width <= sheet.width)

  expect tab.texts(css(".listed .ordinal")) == numbers(1, 120)
  expect tab.texts(css(".listed .wording")).join("").replace(" ", "")
    == filled(letters, 100).replace(" ", "").repeat(120)
  flags = made.notices().map(sequence.flag_in)
  flagged = List.filled_by(120, at => flags[at].map(_ => "{at + 1}")).filter_map(it => it)
  expect flagged.size > 5 and tab.texts(css(".listed:has(.flag) .ordinal")) == flagged

  frames = tab.bounding_boxes(css(".list-page"))
  expect tab.texts(css(".list-title")) == List.filled(frames.size, made.title())
  expect tab.texts(css(".list-tuning")).size == frames.size
  for at, frame in frames {
    expect frame.width / pixels_per_mm < in_mm(paper.width) - 23.95
    expect frame.height / pixels_per_mm < in_mm(paper.height) - 23.95
    boxes = tab.bounding_boxes(css("[data-page='{at + 1}'] text"))
    for which, box in boxes {
      expect is_inside(box, frame) and not boxes[..which].any(other => other.overlaps(box))
    }
  }
}

test "under the longest wording, every remark has a line to itself, inside the margins" {
  set_time_limit(120s)
  var made = Variant("Lesson")
  made.toggle_test_note(34)
  for _ in 0..20 {
    made.append(:check(Pair { from: 34, to: 49 }), wording: filled(sentence, 100))
  }

  tab = open_with(Book { variants: [made], lists_steps: true }, at: :paper)
  expect tab.texts(css(".listed .remark")) == List.filled(20, "test note F♯3")
  frames = tab.bounding_boxes(css(".list-page"))
  expect frames.size > 1
  for at, frame in frames {
    boxes = tab.bounding_boxes(css("[data-page='{at + 1}'] text"))
    for which, box in boxes {
      expect is_inside(box, frame) and not boxes[..which].any(other => other.overlaps(box))
    }
  }
}
