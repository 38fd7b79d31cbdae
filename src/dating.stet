// Whether a new commit may have its date, or have none.
part proofs/dating

import ./book { DateFault, Deed, DeedId }
import ./calendar { Date }
import ./numbering { Outcomes, are_dated, has_wordings, have_sizes, own_ids }
import ./register { Register }
import ./transaction { Draft, DraftPhrase }

pub data BadDate { book: Text, fault: DateFault }

// Each draft's book takes the date, and no draft cites an uncancelled deed of a later one.
pub spec fn suits(date: Date?, drafts: [Draft?], register: Register, outcomes: Outcomes) -> Bool {
  opaque

  every slot in drafts {
    if slot is some(draft) {
      register.takes_date(draft.book, date) and every phrase in draft.wording {
        if cited_deed(phrase, outcomes) is some(id) { not is_later(register, id, date) }
      }
    }
  }
}

// The committed deed that the phrase cites, by its number or by another transaction's placeholder.
spec fn cited_deed(phrase: DraftPhrase, outcomes: Outcomes) -> DeedId? {
  match phrase {
    :words(_) => none
    :deed(id) => id
    :placeholder(cited) => {
      ids = try outcomes.get(cited.transaction)
      if 1 <= cited.number <= ids.size { ids[cited.number - 1] } else { none }
    }
  }
}

spec fn is_later(register: Register, id: DeedId, date: Date?) -> Bool {
  register.deed(id) is some(deed)
    and not register.is_cancelled(id)
    and deed.date is some(its)
    and date is some(day)
    and its > day
}

spec fn cites_none_later(register: Register, deed: Deed) -> Bool {
  every phrase in deed.wording {
    if phrase is :citation(id) { not is_later(register, id, deed.date) }
  }
}

pub spec fn are_in_order(register: Register, deeds: [Deed?]) -> Bool {
  opaque

  every slot in deeds {
    if slot is some(deed) {
      register.takes_date(deed.book, deed.date) and cites_none_later(register, deed)
    }
  }
}

// Takes the deeds once they're numbered, and before they're entered.
pub fn check(register: Register, deeds: [Deed?]) {
  claim succeeds == are_in_order(register, deeds)
  claim if succeeds {
    every deed in numbering.kept(deeds) { register.takes_date(deed.book, deed.date) }
  }

  for slot in deeds {
    deed = slot else continue
    book = register.books.get(deed.book) else panic("a numbered deed has a book")
    if book.date_fault(deed.date) is some(fault) { fail BadDate { book: deed.book, fault } }
    check_citations(register, deed)
  }
}

fn check_citations(register: Register, deed: Deed) {
  claim succeeds == cites_none_later(register, deed)

  date = deed.date else return
  for phrase in deed.wording {
    if phrase is :citation(id) and register.standing_date(id) is some(cited) and cited > date {
      fail BadDate { book: id.book, fault: :later_deed(id.number, cited) }
    }
  }
}
