// One book of deeds. It only ever grows, and only by the deed that comes next.
import ./calendar { Date }
import ./position { Pages, Position, follows, is_within_volume, page_count }

pub data DeedId { book: Text, number: Int }

// A deed's wording is a list of these. It never holds a placeholder.
pub type Phrase = words(Text) | citation(DeedId)

pub data Deed { book: Text, position: Position, wording: List<Phrase>, date: Date? = none }

pub fn Deed.id(self) -> DeedId {
  claim result.book == @book and result.number == @position.number

  DeedId { book: @book, number: @position.number }
}

pub type Book {
  pub readonly volume_pages: Pages,
  pub readonly deeds: List<Deed> = [],
  pub readonly cancellations: Map<Int, Text> = Map(),  // the reason, by the deed's number
}
  // The numbers have no gaps or repeats.
  claim every i in 0..@deeds.size { @deeds[i].position.number == i + 1 }
  // No deed straddles two volumes.
  claim every deed in @deeds { is_within_volume(deed.position, @volume_pages) }
  // A new volume opens only for a deed that won't fit.
  claim every i in 0..@deeds.size {
    follows(position_before(@deeds, i), @deeds[i].position, @volume_pages)
  }
  // No page is given to two deeds.
  claim every i in 0..@deeds.size {
    every j in i + 1..@deeds.size { ends_before(@deeds[i].position, @deeds[j].position) }
  }
  // No deed is cancelled before it's entered.
  claim every number, _ in @cancellations { 1 <= number <= @deeds.size }

spec fn position_before(deeds: [Deed], index: Int) -> Position {
  if 1 <= index <= deeds.size { deeds[index - 1].position } else { position.start }
}

spec fn ends_before(earlier: Position, later: Position) -> Bool {
  earlier.volume < later.volume
    or (earlier.volume == later.volume and earlier.last_page < later.first_page)
}

pub fn Book.new(volume_pages: Pages) -> Book { Book { volume_pages } }

pub fn Book.last_position(self) -> Position {
  claim result == position_before(@deeds, @deeds.size)

  @deeds.last()?.position else position.start
}

pub fn Book.deed(self, number: Int) -> read Deed? {
  if 1 <= number <= @deeds.size { @deeds[number - 1] } else { none }
}

// Adds the deed if it's in the position that comes next, and returns whether it was.
pub fn Book.add(edit self, take deed: Deed) -> Bool {
  claim result
    == (is_within_volume(old deed.position, @volume_pages)
      and follows((old self).last_position(), old deed.position, @volume_pages))
  claim @deeds == if result { old @deeds + [old deed] } else { old @deeds }
  claim @volume_pages == old @volume_pages and identical(@cancellations, old @cancellations)

  Position { first_page, last_page, .. } = deed.position
  if not (1 <= first_page <= last_page) { return false }

  pages = last_page - first_page + 1
  if @last_position().next(pages, @volume_pages) != deed.position { return false }
  @deeds.push(deed)
  true
}

pub fn Book.cancel(edit self, number: Int, reason: Str) {
  proved require 1 <= number <= @deeds.size and not @cancellations.has(number)
  claim @cancellations.get(number) is some(saved) and saved == reason
  claim every other: Int {
    other == number or @cancellations.get(other) == (old @cancellations).get(other)
  }

  claim @volume_pages == old @volume_pages and @deeds == old @deeds

  @cancellations[number] = reason
}
