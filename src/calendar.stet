// The days that deeds are dated, and the years that books are closed for.
import time

pub type Year = Int where 1000 <= it <= 9999
pub type Date = time.Date where it.year >= 1000

pub fn parse_year(text: Str) -> Year? {
  if text.size == 4 { Year.of(try text.parse_digits(10)) } else { none }
}

pub fn parse_date(text: Str) -> Date? { Date.of(try time.Date.parse(text)) }
