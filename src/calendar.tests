test "a real day reads back as it was written" {
  text = each("1000-01-01", "2000-02-29", "2024-02-29", "2026-03-02", "9999-12-31")
  expect parse_date(text) is some(date) and "{date}" == text
}

test "a day that doesn't exist, or is before the year 1000, isn't a date" {
  text = each("2027-02-29", "2100-02-29", "2026-04-31", "2026-13-01", "2026-01-00", "0999-12-31")
  expect parse_date(text) is none
}

test "a date is written in only one way" {
  text = each("2026-3-2", "2026/03/02", "20260302", "02026-03-02", "2026-+3-02", "2026-03-02T00")
  expect parse_date(text) is none
}

test "a year is 1000 to 9999, in four digits" {
  expect parse_year("1000") == 1000 and parse_year("9999") == 9999
  expect parse_year(each("", "26", "0999", "02026", "+2026", "+026", "10000", "2e03")) is none
}
