fn deed_at(number: Int, volume: Int, first_page: Int, last_page: Int) -> Deed {
  Deed { book: "sales", position: Position { number, volume, first_page, last_page }, wording: [] }
}

test "deeds are found by their numbers" {
  var book = Book.new(10)
  expect book.add(deed_at(1, 1, 1, 6))
  expect book.add(deed_at(2, 2, 1, 5))

  expect book.deed(2) == deed_at(2, 2, 1, 5)
  expect book.deed(each(Int.min_value(), 0, 3)) is none
}

test "a deed that doesn't come next is refused" {
  var book = Book.new(10)
  expect book.add(deed_at(1, 1, 1, 6))

  expect not book.add(
    each(
      deed_at(1, 1, 7, 8),   // It repeats a number.
      deed_at(3, 1, 7, 8),   // It skips a number.
      deed_at(2, 1, 6, 8),   // It shares a page.
      deed_at(2, 1, 8, 9),   // It skips a page.
      deed_at(2, 1, 7, 11),  // It runs past the end of the volume.
      deed_at(2, 2, 1, 4),   // It would have fit in the first volume.
      deed_at(2, 1, 7, 6),   // It has no pages.
      deed_at(2, 1, Int.min_value(), Int.max_value()),
    )
  )
  expect book.deeds.size == 1
}
