// Why the register takes the deeds that `number_drafts` makes, and `match_drafts` finds them again.
part of numbering

spec fn have_same_places(before: [Deed?], after: [Deed?]) -> Bool {
  before.size == after.size and every i in 0..before.size {
    after[i]?.book == before[i]?.book
      and after[i]?.position == before[i]?.position
      and after[i]?.date == before[i]?.date
  }
}

proof fn wording_moves_nothing(books: Map<Text, Book>, before: [Deed?], after: [Deed?]) {
  require have_same_places(before, after), come_next(books, kept(before))
  claim come_next(books, kept(after))

  kept_places(before, after)
  prove every i in 0..kept(after).size { comes_next(books, kept(after)[..i], kept(after)[i]) } by {
    name = kept(after)[i].book
    if books.get(name) is some(book) {
      same_last_position(book, name, kept(before)[..i], kept(after)[..i])
    }
  }
}

spec fn are_alike(before: [Deed], after: [Deed]) -> Bool {
  before.size == after.size and every i in 0..before.size {
    after[i].book == before[i].book and after[i].position == before[i].position
  }
}

proof fn kept_places(before: [Deed?], after: [Deed?]) {
  require have_same_places(before, after)
  claim are_alike(kept(before), kept(after))

  if before.size > 0 {
    kept_places(before[..before.size - 1], after[..after.size - 1])
  }
}

proof fn same_last_position(book: Book, name: Str, before: [Deed], after: [Deed]) {
  require are_alike(before, after)
  claim last_position(book, name, before) == last_position(book, name, after)

  if before.size > 0 {
    same_last_position(book, name, before[..before.size - 1], after[..after.size - 1])
  }
}

proof fn citations_are_known(
  register: Register,
  outcomes: Outcomes,
  transaction: Str,
  drafts: [Draft?],
  deeds: [Deed?],
) {
  require has_wordings(drafts, deeds, outcomes, transaction), cite_entered_deeds(drafts, register)
  require every i in 0..drafts.size { (drafts[i] is none) == (deeds[i] is none) }
  claim if are_entered(outcomes, register, []) { register.knows_citations(kept(deeds)) }

  prove every slot in deeds {
    if slot is some(deed) { has_deed(kept(deeds), deed.id()) }
  }

  prove every deed in kept(deeds) {
    any i in 0..deeds.size { deeds[i] == deed }
  }
}

proof fn kept_at(deeds: [Deed?], index: Int) {
  require 0 <= index < deeds.size, deeds[index] is not none
  claim kept(deeds[..index]).size < kept(deeds).size
    and deeds[index] == kept(deeds)[kept(deeds[..index]).size]

  if index < deeds.size - 1 { kept_at(deeds[..deeds.size - 1], index) }
}

// Once the deeds have their places, there's only one way to fill in their wordings.
proof fn one_wording(
  drafts: [Draft?],
  a: [Deed?],
  b: [Deed?],
  outcomes: Outcomes,
  transaction: Str,
) {
  require have_sizes(drafts, a), have_same_places(a, b)
  require has_wordings(drafts, a, outcomes, transaction),
    has_wordings(drafts, b, outcomes, transaction)
  claim a == b
}
