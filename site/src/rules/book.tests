test "copies get names of their own, even from the longest name" {
  long = Variant("é".repeat(variant.max_name))
  book = Book().with_added(long).with_added(long).with_added(long)
  expect Set.of(book.variants.map(it => it.title())).size == 4
  expect book.open == 3
}

test "deleting the first variant opens the next" {
  both = Book { variants: [Variant("a"), Variant("b")] }
  book = both.without(0, both.variants)
  expect book.variant().name == "b" and book.without(0, book.variants) == book
}

test "a copy keeps the whole of a name in Russian" {
  lesson = Variant("Темперация для первого урока")
  copied = Book { variants: [lesson] }.with_added(lesson).variant()
  expect copied.name == "Темперация для первого урока 2"
}
