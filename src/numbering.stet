// Turns a transaction's drafts into deeds, at the moment that it commits. It changes nothing, so a
// refusal uses up no numbers.
part proofs/numbering

import ./book { Book, Deed, DeedId, Phrase }
import ./calendar { Date }
import ./position { Pages, Position, page_count }
import ./register { Register, come_next, comes_next, has_deed, last_position }
import ./transaction { Draft, DraftPhrase, Placeholder }

// What the placeholders of each transaction that has ended became. One that was rolled back is
// none.
pub type Outcomes = Map<Text, List<DeedId?>>

pub type Fault =
  | unknown_book(Text)
  | too_long(pages: Pages, volume_pages: Pages)
  | unknown_deed(DeedId)
  | unnumbered(Placeholder)

// `draft` is the number of the placeholder whose draft has the fault.
pub data BadDraft { draft: Int, fault: Fault }

// The deed has the draft's book and length, and the number after those of the book's committed
// deeds and of the earlier drafts for it that weren't rolled back.
spec fn is_placed(register: Register, drafts: [Draft?], index: Int, deed: Deed?) -> Bool {
  if index < 0 or index >= drafts.size { return false }
  draft = drafts[index] else return deed is none
  deed is some(placed)
    and placed.book == draft.book
    and page_count(placed.position) == draft.pages
    and register.books.get(draft.book) is some(book)
    and placed.position.number == book.deeds.size + count_in(drafts[..index], draft.book) + 1
}

spec fn count_in(drafts: [Draft?], book: Str) -> Int {
  drafts.count(slot => slot is some(draft) and draft.book == book)
}

pub spec fn are_dated(deeds: [Deed?], date: Date?) -> Bool {
  every slot in deeds {
    if slot is some(deed) { deed.date == date }
  }
}

pub spec fn has_wordings(
  drafts: [Draft?],
  deeds: [Deed?],
  outcomes: Outcomes,
  transaction: Str,
) -> Bool {
  deeds.size == drafts.size and every i in 0..drafts.size {
    if drafts[i] is some(draft) {
      deeds[i] is some(deed)
        and deed.wording.size == draft.wording.size
        and every j in 0..draft.wording.size {
          is_filled_in(draft.wording[j], deed.wording[j], outcomes, transaction, own_ids(deeds))
        }
    }
  }
}

pub spec fn own_ids(deeds: [Deed?]) -> [DeedId?] {
  deeds.map(slot => slot.map(deed => DeedId { book: deed.book, number: deed.position.number }))
}

// Words stay as they are, and a citation names the deed that its placeholder became.
pub spec fn is_filled_in(
  drafted: DraftPhrase,
  filled: Phrase,
  outcomes: Outcomes,
  transaction: Str,
  own: [DeedId?],
) -> Bool {
  match drafted {
    :words(words) => filled is :words(kept) and kept == words
    :deed(id) => filled is :citation(kept) and kept == id
    :placeholder(cited) => filled is :citation(id)
      and if cited.transaction == transaction {
        became(own, cited.number, id)
      } else {
        outcomes.get(cited.transaction) is some(ids) and became(ids, cited.number, id)
      }
  }
}

pub spec fn became(ids: [DeedId?], placeholder: Int, id: DeedId) -> Bool {
  1 <= placeholder <= ids.size and ids[placeholder - 1] == id
}

spec fn cite_entered_deeds(drafts: [Draft?], register: Register) -> Bool {
  every i in 0..drafts.size {
    if drafts[i] is some(draft) {
      every phrase in draft.wording {
        if phrase is :deed(id) { register.deed(id) is not none }
      }
    }
  }
}

// Each draft is for a book whose volumes can hold it.
spec fn fit_their_books(drafts: [Draft?], register: Register) -> Bool {
  every slot in drafts {
    if slot is some(draft) {
      register.books.get(draft.book) is some(book) and draft.pages <= book.volume_pages
    }
  }
}

// Each placeholder that's cited stands for one of these drafts, or for a committed deed.
spec fn cite_live_placeholders(drafts: [Draft?], outcomes: Outcomes, transaction: Str) -> Bool {
  every i in 0..drafts.size {
    if drafts[i] is some(draft) {
      every phrase in draft.wording {
        if phrase is :placeholder(cited) {
          if cited.transaction == transaction {
            is_live(drafts, cited.number)
          } else {
            outcomes.get(cited.transaction) is some(ids) and is_live(ids, cited.number)
          }
        }
      }
    }
  }
}

spec fn is_live<T: Exact>(slots: [T?], placeholder: Int) -> Bool {
  1 <= placeholder <= slots.size and slots[placeholder - 1] is not none
}

pub spec fn are_sound(
  drafts: [Draft?],
  register: Register,
  outcomes: Outcomes,
  transaction: Str,
) -> Bool {
  fit_their_books(drafts, register)
    and cite_entered_deeds(drafts, register)
    and cite_live_placeholders(drafts, outcomes, transaction)
}

// The deeds of the drafts that weren't rolled back.
pub spec fn kept(deeds: [Deed?]) -> [Deed] { deeds.filter_map(slot => slot) }

// Each deed that a placeholder became is in the register, or is about to be entered there.
pub spec fn are_entered(outcomes: Outcomes, register: Register, pending: [Deed]) -> Bool {
  every _, ids in outcomes {
    every slot in ids {
      if slot is some(id) { register.deed(id) is not none or has_deed(pending, id) }
    }
  }
}

// Returns the deed for each draft, at the same index.
pub fn number_drafts(
  register: Register,
  outcomes: Outcomes,
  transaction: Str,
  drafts: [Draft?],
  date: Date?,
) -> List<Deed?> {
  claim succeeds == are_sound(drafts, register, outcomes, transaction)
  claim if succeeds {
    result.size == drafts.size
      and every i in 0..drafts.size { is_placed(register, drafts, i, result[i]) }
  }

  claim if succeeds {
    has_wordings(drafts, result, outcomes, transaction) and are_dated(result, date)
  }

  // A deed that's cited by its number is already in the register.
  claim if succeeds { cite_entered_deeds(drafts, register) }

  // The register will take these deeds.
  claim if succeeds { come_next(register.books, kept(result)) }
  claim if succeeds and are_entered(outcomes, register, []) {
    register.knows_citations(kept(result))
  }

  placed = place(register, drafts, date)
  spec unworded = placed
  deeds = with_wordings(placed, register, outcomes, transaction, drafts)
  proof wording_moves_nothing(register.books, unworded, deeds)
  proof citations_are_known(register, outcomes, transaction, drafts, deeds)
  deeds
}

// These are the register's deeds with the ids in `committed`, in that order, and each has the date,
// and the book, length and wording of its draft.
pub spec fn are_committed(
  deeds: [Deed?],
  register: Register,
  outcomes: Outcomes,
  transaction: Str,
  drafts: [Draft?],
  date: Date?,
  committed: [DeedId],
) -> Bool {
  have_sizes(drafts, deeds)
    and are_dated(deeds, date)
    and has_wordings(drafts, deeds, outcomes, transaction)
    and kept(deeds).size == committed.size
    and every k in 0..committed.size { register.deed(committed[k]) == kept(deeds)[k] }
}

// There's a deed of the same book and length for each draft, and for nothing else.
pub spec fn have_sizes(drafts: [Draft?], deeds: [Deed?]) -> Bool {
  deeds.size == drafts.size and every i in 0..drafts.size {
    if drafts[i] is some(draft) {
      deeds[i] is some(deed)
        and deed.book == draft.book
        and page_count(deed.position) == draft.pages
    } else {
      deeds[i] is none
    }
  }
}

// For a transaction that an earlier run committed as `committed`, returns the deed for each draft,
// or none if those deeds aren't what these drafts say, or have another date.
pub fn match_drafts(
  register: Register,
  outcomes: Outcomes,
  transaction: Str,
  drafts: [Draft?],
  date: Date?,
  committed: [DeedId],
) -> List<Deed?>? {
  claim if succeeds and result is some(deeds) {
    are_committed(deeds, register, outcomes, transaction, drafts, date, committed)
  }

  // If the committed deeds are what the drafts say, it finds them.
  claim if are_sound(drafts, register, outcomes, transaction) {
    succeeds and every deeds: List<Deed?> {
      if are_committed(deeds, register, outcomes, transaction, drafts, date, committed) {
        result == deeds
      }
    }
  }

  var deeds = List<Deed?>(), matched = 0
  for index, slot in drafts {
    invariant have_sizes(drafts[..index], deeds) and are_dated(deeds, date)
    invariant every right: List<Deed?> {
      if are_committed(right, register, outcomes, transaction, drafts, date, committed) {
        deeds == right[..index]
      }
    }

    invariant matched == kept(deeds).size and matched <= committed.size
    invariant every k in 0..matched { register.deed(committed[k]) == kept(deeds)[k] }

    prove every right: List<Deed?> {
      if are_committed(right, register, outcomes, transaction, drafts, date, committed)
          and slot is not none {
        matched < committed.size and register.deed(committed[matched]) == right[index]
      }
    } by {
      kept_at(right, index)
    }

    draft = slot else {
      deeds.push(none)
      continue
    }

    deed = register.deed(try committed.get(matched)) else panic("a committed deed exists")
    pages = deed.position.last_page - deed.position.first_page + 1
    if deed.book != draft.book or pages != draft.pages or deed.date != date { return none }
    deeds.push(deed)
    matched += 1
  }

  if matched < committed.size { return none }
  filled = with_wordings(deeds, register, outcomes, transaction, drafts)
  prove if has_wordings(drafts, deeds, outcomes, transaction) { filled == deeds } by {
    one_wording(drafts, deeds, filled, outcomes, transaction)
  }

  if filled == deeds { filled } else { none }
}

pub fn ids_of(deeds: [Deed?]) -> List<DeedId?> {
  claim result == own_ids(deeds)

  deeds.map(slot => slot.map(deed => deed.id()))
}

// Gives each draft its position and date, but no wording yet, since it may cite a later draft.
fn place(register: Register, drafts: [Draft?], date: Date?) -> List<Deed?> {
  claim succeeds == fit_their_books(drafts, register)
  claim if succeeds {
    result.size == drafts.size
      and every i in 0..drafts.size { is_placed(register, drafts, i, result[i]) }
  }

  claim if succeeds {
    come_next(register.books, kept(result)) and are_dated(result, date)
  }

  var deeds = List<Deed?>(), last_positions = Map<Text, Position>()
  for index, slot in drafts {
    invariant deeds.size == index and are_dated(deeds, date)
    invariant every i in 0..index { is_placed(register, drafts, i, deeds[i]) }
    invariant every name, book in register.books {
      (last_positions.get(name) else book.last_position()).number
        == book.deeds.size + count_in(drafts[..index], name)
    }

    invariant come_next(register.books, kept(deeds))
    invariant every name, book in register.books {
      (last_positions.get(name) else book.last_position()) == last_position(book, name, kept(deeds))
    }

    draft = slot else {
      deeds.push(none)
      continue
    }

    book = register.books.get(draft.book)
      else fail BadDraft { draft: index + 1, fault: :unknown_book(draft.book) }
    previous = last_positions.get(draft.book) else book.last_position()
    position = previous.next(draft.pages, book.volume_pages)
      else fail BadDraft { draft: index + 1, fault: :too_long(draft.pages, book.volume_pages) }

    last_positions[draft.book] = position
    deeds.push(Deed { book: draft.book, position, wording: [], date })
  }

  deeds
}

// Gives each deed the wording of its draft, with the citations filled in.
fn with_wordings(
  take deeds: List<Deed?>,
  register: Register,
  outcomes: Outcomes,
  transaction: Str,
  drafts: [Draft?],
) -> List<Deed?> {
  require deeds.size == drafts.size
  claim if succeeds { has_wordings(drafts, result, outcomes, transaction) }
  proved require every i in 0..drafts.size { (deeds[i] is none) == (drafts[i] is none) }
  claim succeeds
    == (cite_entered_deeds(drafts, register)
      and cite_live_placeholders(drafts, outcomes, transaction))
  claim if succeeds {
    every i in 0..drafts.size {
      result[i]?.book == (old deeds)[i]?.book
        and result[i]?.position == (old deeds)[i]?.position
        and result[i]?.date == (old deeds)[i]?.date
    }
  }

  citable = Citable { register, outcomes, transaction, own: ids_of(deeds) }
  for index, slot in drafts {
    invariant every i in 0..index {
      if drafts[i] is some(draft) {
        deeds[i] is some(deed)
          and deed.wording.size == draft.wording.size
          and every j in 0..draft.wording.size {
            is_filled_in(draft.wording[j], deed.wording[j], outcomes, transaction, citable.own)
          }
      }
    }

    draft = slot else continue
    edit deed = deeds[index] else panic("every draft was placed")
    deed.wording = citable.fill_in(draft.wording) catch fault {
      fail BadDraft { draft: index + 1, fault }
    }
  }

  // No number has changed since the citations were filled in.
  prove own_ids(deeds) == citable.own
  deeds
}

// All that the drafts of one transaction may cite. `own` is what its placeholders are to become.
type Citable {
  register: read Register,
  outcomes: read Outcomes,
  transaction: Str,
  own: List<DeedId?>,
}

fn Citable.fill_in(self, wording: [DraftPhrase]) -> List<Phrase> {
  claim if succeeds {
    result.size == wording.size and every j in 0..wording.size {
      is_filled_in(wording[j], result[j], @outcomes, @transaction, @own)
    }
  }

  claim succeeds == every phrase in wording {
    match phrase {
      :words(_) => true
      :deed(id) => @register.deed(id) is not none
      :placeholder(cited) => @deed_for(cited) is not none
    }
  }

  var phrases = List<Phrase>()
  for phrase in wording {
    phrases.push(match phrase {
      :words(words) => :words(words)
      :deed(id) => if @register.deed(id) is none {
        fail Fault.unknown_deed(id)
      } else {
        :citation(id)
      }
      :placeholder(cited) => :citation(@deed_for(cited) else fail Fault.unnumbered(cited))
    })
  }

  phrases
}

fn Citable.deed_for(self, cited: Placeholder) -> DeedId? {
  ids = if cited.transaction == @transaction {
    @own[..]
  } else {
    (try @outcomes.get(cited.transaction))[..]
  }

  if 1 <= cited.number <= ids.size { ids[cited.number - 1] } else { none }
}
