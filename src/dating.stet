// Whether a new commit may have its date, or have none.
import ./book { DateFault, Deed, DeedId }
import ./calendar { Date }
import ./numbering { Outcomes }
import ./register { Register }
import ./transaction { Draft, DraftPhrase }

pub data BadDate { book: Text, fault: DateFault }

// Each draft's book takes the date, and no draft cites an uncancelled deed of a later one.
pub spec fn suits(date: Date?, drafts: [Draft?], register: Register, outcomes: Outcomes) -> Bool {
  every slot in drafts {
    if slot is some(draft) {
      register.takes_date(draft.book, date) and every phrase in draft.wording {
        if cited_deed(phrase, outcomes) is some(id) { not is_later(register, id, date) }
      }
    }
  }
}

// The committed deed that the phrase cites, by its number or by another transaction's placeholder.
spec fn cited_deed(phrase: DraftPhrase, outcomes: Outcomes) -> DeedId? {
  match phrase {
    :words(_) => none
    :deed(id) => id
    :placeholder(cited) => {
      ids = try outcomes.get(cited.transaction)
      if 1 <= cited.number <= ids.size { ids[cited.number - 1] } else { none }
    }
  }
}

spec fn is_later(register: Register, id: DeedId, date: Date?) -> Bool {
  register.deed(id) is some(deed)
    and register.cancellation(id) is none
    and deed.date is some(its)
    and date is some(day)
    and its > day
}

spec fn is_in_order(register: Register, deed: Deed) -> Bool {
  register.takes_date(deed.book, deed.date) and every phrase in deed.wording {
    if phrase is :citation(id) { not is_later(register, id, deed.date) }
  }
}

// Takes the deeds once they're numbered, and before they're entered.
pub fn check(register: Register, deeds: [Deed?]) {
  claim succeeds == every slot in deeds {
    if slot is some(deed) { is_in_order(register, deed) }
  }

  for slot in deeds {
    deed = slot else continue
    book = register.books.get(deed.book) else panic("a numbered deed has a book")
    if book.date_fault(deed.date) is some(fault) { fail BadDate { book: deed.book, fault } }

    date = deed.date else continue
    for phrase in deed.wording {
      :citation(id) = phrase else continue
      if register.standing_date(id) is some(cited) and cited > date {
        fail BadDate { book: id.book, fault: :later_deed(id.number, cited) }
      }
    }
  }
}
