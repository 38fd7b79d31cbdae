// The days that deeds are dated.
import time

pub type Date = time.Date where it.year >= 1000

pub fn parse_date(text: Str) -> Date? { Date.of(try time.Date.parse(text)) }
