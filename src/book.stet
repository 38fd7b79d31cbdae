// One book of deeds. It only ever grows, and only by the deed that comes next.
import sorted { SortedMap }
import ./calendar { Date, Year }
import ./position { Pages, Position, follows, is_within_volume, page_count }

pub data DeedId { book: Text, number: Int }

// A deed's wording is a list of these. It never holds a placeholder.
pub type Phrase = words(Text) | citation(DeedId)

pub data Deed { book: Text, position: Position, wording: List<Phrase>, date: Date? = none }

pub fn Deed.id(self) -> DeedId {
  claim result.book == @book and result.number == @position.number

  DeedId { book: @book, number: @position.number }
}

// What's written under a deed, with the reason for it.
pub type Mark = cancelled(Text) | restored(Text)

// `first` and `last` are the numbers of the deeds that it covers.
pub data Closing { year: Year, first: Int, last: Int }

// Why a new deed can't have its date, or can't do without one.
pub type DateFault = needs_date | closed(Year) | later_deed(number: Int, Date) | unclosed(Year)

// Why a cancelled deed's date can't count again. A `number` and a date are another deed's.
pub type RestoreFault =
  | out_of_order(number: Int, Date)
  | bound_with(Year)
  | mixed_years(number: Int, Date)

pub type Book {
  pub readonly volume_pages: Pages,
  pub readonly deeds: List<Deed> = [],
  // By the deed's number. None is ever removed, so each Set has them in the order they were made.
  pub readonly marks: Map<Int, Set<Mark>> = Map(),
  pub readonly closings: List<Closing> = [],
  // The numbers of the uncancelled deeds with dates, so that no search goes through cancelled ones.
  dated: SortedMap<Int, ()> = SortedMap.new(),
}
  // The numbers have no gaps or repeats.
  claim every i in 0..@deeds.size { @deeds[i].position.number == i + 1 }
  // No deed straddles two volumes.
  claim every deed in @deeds { is_within_volume(deed.position, @volume_pages) }
  // A new volume opens only for a deed that won't fit, and for the first after a closing.
  claim every i in 0..@deeds.size {
    if @is_closed_after(i) {
      @deeds[i].position.volume == position_before(@deeds, i).volume + 1
        and @deeds[i].position.first_page == 1
    } else {
      follows(position_before(@deeds, i), @deeds[i].position, @volume_pages)
    }
  }
  // No page is given to two deeds.
  claim every i in 0..@deeds.size {
    every j in i + 1..@deeds.size { ends_before(@deeds[i].position, @deeds[j].position) }
  }
  // No deed is marked before it's entered.
  claim every number, _ in @marks { 1 <= number <= @deeds.size }
  // The dates of the uncancelled deeds never go backwards as the numbers rise.
  claim every low in 1..=@deeds.size {
    every high in low..=@deeds.size {
      if @date_of(low) is some(earlier) and @date_of(high) is some(later) { earlier <= later }
    }
  }
  // Each closing covers the deeds since the one before, and is for a later year.
  claim every closing in @closings { 1 <= closing.first <= closing.last <= @deeds.size }
  claim every k in 0..@closings.size {
    @closings[k].first == if k == 0 { 1 } else { @closings[k - 1].last + 1 }
  }
  claim every j in 0..@closings.size {
    every k in j + 1..@closings.size {
      @closings[j].year < @closings[k].year and @closings[j].last < @closings[k].first
    }
  }
  // No deed is added to a closed year or its volumes.
  claim every closing in @closings {
    every i in closing.last..@deeds.size {
      @deeds[i].date is some(date)
        and date.year > closing.year
        and @deeds[i].position.volume > @deeds[closing.last - 1].position.volume
    }
  }
  // Of the uncancelled deeds with dates, a closing covers just those of its year, and any before
  // it are of closed years too.
  claim every closing in @closings {
    every number in 1..=@deeds.size {
      if @date_of(number) is some(date) {
        (date.year == closing.year) == (closing.first <= number <= closing.last)
          and (number > closing.last or @is_closed(date.year))
      }
    }
  }
  // Each year is closed before the next begins.
  claim every low in 1..=@deeds.size {
    every high in low..=@deeds.size {
      if @date_of(low) is some(earlier) and @date_of(high) is some(later) {
        earlier.year == later.year or @is_closed(earlier.year)
      }
    }
  }
  // Once a book has a dated deed or a closing, its last deed has a date.
  claim every deed in @deeds {
    deed.date is none or @deeds[@deeds.size - 1].date is not none
  }
  claim @closings.is_empty() or @deeds.last()?.date is not none
  // `dated` has just the uncancelled deeds that have dates.
  claim @dated.is_valid()
  claim every number: Int { @dated.has(number) == (@date_of(number) is not none) }

pub spec fn Book.history(self, number: Int) -> [Mark] {
  if @marks.get(number) is some(marks) { marks.keys() } else { [] }
}

// The date of the deed with this number, unless it's cancelled.
spec fn Book.date_of(self, number: Int) -> Date? {
  if 1 <= number <= @deeds.size and not @is_cancelled(number) {
    @deeds[number - 1].date
  } else {
    none
  }
}

pub spec fn Book.is_closed(self, year: Int) -> Bool {
  any closing in @closings { closing.year == year }
}

spec fn Book.is_closed_after(self, number: Int) -> Bool {
  any closing in @closings { closing.last == number }
}

// It has an uncancelled deed that's dated in this year.
pub spec fn Book.has_deed_of(self, year: Int) -> Bool {
  any number in 1..=@deeds.size { @date_of(number) is some(date) and date.year == year }
}

// A new deed may have this date, or this lack of one.
pub spec fn Book.takes_date(self, date: Date?) -> Bool {
  day = date else return every deed in @deeds { deed.date is none }
  every closing in @closings { closing.year < day.year } and every number in 1..=@deeds.size {
    if @date_of(number) is some(other) {
      other <= day and (other.year == day.year or @is_closed(other.year))
    }
  }
}

// What the fault says is true of this book.
spec fn Book.has_fault(self, date: Date?, fault: DateFault) -> Bool {
  match fault {
    :needs_date => date is none
    :closed(year) => date is some(day) and year >= day.year and @closings.last()?.year == year
    :later_deed(number, later) => date is some(day)
      and later > day
      and @date_of(number) == later
      and every higher in number + 1..=@deeds.size { @date_of(higher) is none }
    :unclosed(year) =>
      date is some(day) and year < day.year and @has_deed_of(year) and not @is_closed(year)
  }
}

// With this deed in force, no date would go backwards, and no two years would be bound together.
pub spec fn Book.takes_back(self, number: Int) -> Bool {
  day = @deed(number)?.date else return true
  every closing in @closings {
    (closing.first <= number <= closing.last) == (closing.year == day.year)
  }
    and every other in 1..=@deeds.size {
      if @date_of(other) is some(date) {
        if other < number { @may_precede(date, day) } else { @may_precede(day, date) }
      }
    }
}

spec fn Book.may_precede(self, earlier: Date, later: Date) -> Bool {
  earlier <= later and (earlier.year == later.year or @is_closed(earlier.year))
}

spec fn position_before(deeds: [Deed], index: Int) -> Position {
  if 1 <= index <= deeds.size { deeds[index - 1].position } else { position.start }
}

spec fn ends_before(earlier: Position, later: Position) -> Bool {
  earlier.volume < later.volume
    or (earlier.volume == later.volume and earlier.last_page < later.first_page)
}

pub fn Book.new(volume_pages: Pages) -> Book { Book { volume_pages } }

// What the next deed comes after. A closing uses up the rest of its volume.
pub fn Book.last_position(self) -> Position {
  claim result
    == if @is_closed_after(@deeds.size) {
      Position { ..position_before(@deeds, @deeds.size), last_page: @volume_pages }
    } else {
      position_before(@deeds, @deeds.size)
    }

  last = @deeds.last()?.position else position.start
  if @closings.last()?.last == last.number {
    Position { ..last, last_page: @volume_pages }
  } else {
    last
  }
}

pub fn Book.deed(self, number: Int) -> read Deed? {
  if 1 <= number <= @deeds.size { @deeds[number - 1] } else { none }
}

pub fn Book.has_mark(self, number: Int, mark: Mark) -> Bool {
  claim result == @history(number).has(mark)

  @marks.get(number) is some(marks) and marks.has(mark)
}

pub fn Book.is_cancelled(self, number: Int) -> Bool {
  claim result == (@history(number).last() is some(:cancelled(_)))

  @marks.get(number) is some(marks)
    and not marks.is_empty()
    and marks.key_at(marks.size - 1) is :cancelled(_)
}

// Returns none if the deed is missing, undated or cancelled.
pub fn Book.standing_date(self, number: Int) -> Date? {
  claim result == @date_of(number)

  if @is_cancelled(number) { none } else { (try @deed(number)).date }
}

// Returns the number and date of the last uncancelled deed that has a date.
fn Book.latest(self) -> (Int, Date)? { @with_date((try @dated.last()).key) }

// Returns the nearest such deed before this number.
fn Book.dated_before(self, number: Int) -> (Int, Date)? {
  claim if result is some((found, date)) { found < number and @date_of(found) == date }
  claim every other in 1..number {
    @date_of(other) is none or (result is some((found, _)) and other <= found)
  }

  @with_date((try @dated.iter().less_than(number).descending().first()).key)
}

// Returns the nearest such deed after this number.
fn Book.dated_after(self, number: Int) -> (Int, Date)? {
  claim if result is some((found, date)) { found > number and @date_of(found) == date }
  claim every other in number + 1..=@deeds.size {
    @date_of(other) is none or (result is some((found, _)) and found <= other)
  }

  @with_date((try @dated.iter().greater_than(number).first()).key)
}

fn Book.with_date(self, number: Int) -> (Int, Date) {
  (number, @deeds[number - 1].date else panic("a dated deed has a date"))
}

pub fn Book.closing(self, year: Year) -> Closing? {
  claim (result is not none) == @is_closed(year)
  claim every closing in @closings { closing.year != year or result == closing }

  @closings.last_where(closing => closing.year == year)
}

// Returns the closing that the book could now have for the year, if it could have one.
pub fn Book.next_closing(self, year: Year) -> Closing? {
  claim (result is not none) == (@has_deed_of(year) and not @is_closed(year))
  claim if result is some(closing) { closing.year == year and closing.last == @deeds.size }

  // Any earlier year that has an uncancelled deed is closed already.
  (_, latest) = try @latest()
  if latest.year != year or @closing(year) is not none { return none }
  Closing { year, first: (@closings.last()?.last else 0) + 1, last: @deeds.size }
}

pub fn Book.date_fault(self, date: Date?) -> DateFault? {
  claim (result is none) == @takes_date(date)
  claim if result is some(fault) { @has_fault(date, fault) }

  day = date else return if @deeds.last()?.date is none { none } else { :needs_date }
  if @closings.last() is some(closing) and closing.year >= day.year { return :closed(closing.year) }

  (number, latest) = try @latest()
  if latest > day { return :later_deed(number, latest) }
  if latest.year < day.year and @closing(latest.year) is none { return :unclosed(latest.year) }
  none
}

pub fn Book.restore_fault(self, number: Int) -> RestoreFault? {
  claim (result is none) == @takes_back(number)

  day = try @deed(number)?.date
  if @dated_before(number) is some((other, date)) and date > day {
    return :out_of_order(other, date)
  }

  if @dated_after(number) is some((other, date)) and date < day {
    return :out_of_order(other, date)
  }

  if @closings.first_where(closing => number <= closing.last) is some(covering) {
    return if covering.year == day.year { none } else { :bound_with(covering.year) }
  }

  // The next closing will cover this deed, and every other that isn't bound yet.
  (last, latest) = try @latest()
  if latest.year != day.year and @closing(latest.year) is none { return :mixed_years(last, latest) }
  none
}

// Adds the deed if its position and its date can come next, and returns whether they can.
pub fn Book.add(edit self, take deed: Deed) -> Bool {
  claim result
    == (is_within_volume(old deed.position, @volume_pages)
      and follows((old self).last_position(), old deed.position, @volume_pages)
      and (old self).takes_date(old deed.date))
  claim @deeds == if result { old @deeds + [old deed] } else { old @deeds }
  claim @volume_pages == old @volume_pages and identical(@marks, old @marks)
  claim @closings == old @closings

  Position { first_page, last_page, .. } = deed.position
  if not (1 <= first_page <= last_page) { return false }

  pages = last_page - first_page + 1
  if @last_position().next(pages, @volume_pages) != deed.position { return false }
  if @date_fault(deed.date) is not none { return false }

  if deed.date is not none { _ = @dated.put(deed.position.number, ()) }
  @deeds.push(deed)
  true
}

// Writes the mark below the deed's earlier ones.
pub fn Book.add_mark(edit self, number: Int, take mark: Mark) {
  proved require 1 <= number <= @deeds.size and not @has_mark(number, mark)
  proved require mark is :cancelled(_) or @takes_back(number)
  claim @history(number) == (old self).history(number) + [old mark]
  claim every other: Int {
    other == number or @history(other) == (old self).history(other)
  }

  claim @volume_pages == old @volume_pages and @deeds == old @deeds and @closings == old @closings

  match mark {
    :cancelled(_) => _ = @dated.remove(number)
    :restored(_) => if @deeds[number - 1].date is not none { _ = @dated.put(number, ()) }
  }

  @marks.get_or_insert(number, Set()).put(mark)
}

// Closes the book for the year if it can be, and returns whether it was.
pub fn Book.close(edit self, year: Year) -> Bool {
  claim if (old self).next_closing(year) is some(closing) {
    result and @closings == old @closings + [closing]
  } else {
    not result and @closings == old @closings
  }

  claim @volume_pages == old @volume_pages and @deeds == old @deeds
  claim identical(@marks, old @marks)

  @closings.push(@next_closing(year) else return false)
  true
}
