// This has room for one row of labels, so a few of them fill it.
const shelf = Frame { x: 200 * mm, y: 10 * mm, width: 400 * mm, height: 20 * mm }

fn on_shelf(place: u8, size: u8) -> Frame {
  Frame { ..shelf, width: 25 * mm + Int(size) * 59 }.moved_to(Int(place) * 1501, shelf.y, shelf)
}

test "a label covers another only if there's no room for it anywhere" (labels: [(u8, u8); 12]) {
  frames = place(labels.map(((x, size)) => Wish { ideal: on_shelf(x, size), pinned: none }), shelf)
  for at, frame in frames {
    expect shelf.left() <= frame.left() and frame.right() <= shelf.right()
    if not is_covered(frames[..at + 1], at) { continue }
    for x in 0..=400 {
      elsewhere = frame.moved_to(x * mm, frame.y, shelf)
      expect frames[..at].any(earlier => elsewhere.is_within(spacing, earlier))
    }
  }
}
