// The printed register, which accounts for every number and every page up to the last deed, or
// to the end of the last volume if that's closed.
import io
import printf
import ./book { Book, Closing, Deed, Mark }
import ./display
import ./register { Register }

// Given a closing, it writes only the volumes that the closing covers.
pub fn write_book(
  register: Register,
  name: Str,
  book: Book,
  only: Closing?,
  add: fn([u8]) fails io.Error,
) {
  deeds = book.deeds.size.with_noun("deed", "deeds")
  add("Book {name}: {deeds}, in {display.volume_size(book.volume_pages)}\n")

  shown = if only is some(bound) { book.deeds[bound.first - 1..bound.last] } else { book.deeds[..] }
  closing_after = Map.of(book.closings, closing => (closing.last, closing))
  for deed in shown {
    at = deed.position
    if at.first_page == 1 { add("Volume {at.volume}\n") }
    pages = display.page_span(at.first_page, at.last_page)
    dated = if deed.date is some(date) { "{date}, " } else { "" }
    add("  No. {at.number}, {dated}{pages}: {wording(register, deed)}\n")
    if book.marks.get(at.number) is some(marks) {
      for mark in marks { add(mark_line(mark)) }
    }

    closing = closing_after.get(at.number)
    if closing is some(closed) { add("  Closed for {display.closing(closed)}\n") }

    ends_volume = closing is not none
      or (book.deed(at.number + 1) is some(next) and next.position.volume != at.volume)
    if ends_volume and at.last_page < book.volume_pages {
      add("  Left blank: {display.page_span(at.last_page + 1, book.volume_pages)}\n")
    }
  }
}

fn mark_line(mark: Mark) -> Text {
  match mark {
    :cancelled(reason) => "    CANCELLED: {printf.replace_control_chars(reason)}\n"
    :restored(reason) => "    RESTORED: {printf.replace_control_chars(reason)}\n"
  }
}

fn wording(register: Register, deed: Deed) -> Text {
  var text = ""
  for phrase in deed.wording {
    text.add(match phrase {
      :words(words) => printf.replace_control_chars(words)
      :citation(id) => display.citation(register.deed(id) else panic("a cited deed exists"))
    })
  }

  text
}
