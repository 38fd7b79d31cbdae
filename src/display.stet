// How deeds and placeholders are written for people.
import ./book { Closing, Deed, DeedId }
import ./transaction { Placeholder }

pub fn placeholder(it: Placeholder) -> Text { "{it.transaction}#{it.number}" }

pub fn deed_id(id: DeedId) -> Text { "{id.book}/{id.number}" }

pub fn page_span(first: Int, last: Int) -> Text {
  if first == last { "p. {first}" } else { "pp. {first}-{last}" }
}

// Such as "sales/3 (vol. 2, pp. 1-40)".
pub fn citation(deed: Deed) -> Text {
  at = deed.position
  "{deed_id(deed.id())} (vol. {at.volume}, {page_span(at.first_page, at.last_page)})"
}

// Such as "2026: 3 deeds, Nos. 1-3".
pub fn closing(it: Closing) -> Text {
  deeds = (it.last - it.first + 1).with_noun("deed", "deeds")
  numbers = if it.first == it.last { "No. {it.first}" } else { "Nos. {it.first}-{it.last}" }
  "{it.year}: {deeds}, {numbers}"
}

pub fn volume_size(pages: Int) -> Text { "volumes of {pages.with_noun("page", "pages")}" }
