const on_page_six = Position { number: 2, volume: 1, first_page: 4, last_page: 6 }

test "the first deed starts on the first page" {
  expect start.next(3, 10) == Position { number: 1, volume: 1, first_page: 1, last_page: 3 }
}

test "a deed that just fits stays in the volume" {
  expect on_page_six.next(4, 10) == Position { number: 3, volume: 1, first_page: 7, last_page: 10 }
}

test "a deed that's one page too long opens a new volume" {
  expect on_page_six.next(5, 10) == Position { number: 3, volume: 2, first_page: 1, last_page: 5 }
}

test "a deed may fill a volume, but no more" {
  expect on_page_six.next(10, 10) == Position { number: 3, volume: 2, first_page: 1, last_page: 10 }
  expect on_page_six.next(11, 10) is none
}

test "the largest page counts don't overflow" {
  most = Int.max_value()
  expect on_page_six.next(most, most)
    == Position { number: 3, volume: 2, first_page: 1, last_page: most }
}
