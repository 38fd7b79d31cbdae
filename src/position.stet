// Where a deed goes in its book.

pub type Pages = Int where it >= 1

// Numbers run on through a whole book, while pages start again at 1 in each volume.
pub data Position { number: Int, volume: Int, first_page: Int, last_page: Int }

// The first deed of a book comes after this.
pub const start = Position { number: 0, volume: 1, first_page: 1, last_page: 0 }

pub spec fn page_count(position: Position) -> Int { position.last_page - position.first_page + 1 }

pub spec fn is_within_volume(position: Position, volume_pages: Int) -> Bool {
  1 <= position.first_page <= position.last_page <= volume_pages
}

// A deed takes the next number and the next page, unless it won't fit in what's left of the volume.
pub spec fn follows(previous: Position, next: Position, volume_pages: Int) -> Bool {
  next.number == previous.number + 1
    and if previous.last_page + page_count(next) <= volume_pages {
      next.volume == previous.volume and next.first_page == previous.last_page + 1
    } else {
      next.volume == previous.volume + 1 and next.first_page == 1
    }
}

// Returns the position of the next deed, or none if it's longer than a whole volume.
pub fn Position.next(self, pages: Pages, volume_pages: Pages) -> Position? {
  require 0 <= @last_page <= volume_pages
  claim (result is none) == (pages > volume_pages)
  claim if result is some(next) {
    page_count(next) == pages
      and is_within_volume(next, volume_pages)
      and follows(self, next, volume_pages)
  }

  if pages > volume_pages { return none }

  number = @number + 1
  if pages <= volume_pages - @last_page {
    Position { number, volume: @volume, first_page: @last_page + 1, last_page: @last_page + pages }
  } else {
    Position { number, volume: @volume + 1, first_page: 1, last_page: pages }
  }
}
