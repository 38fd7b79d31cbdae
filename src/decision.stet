// Decides the statements that depend on the register. It saves nothing itself.
part proofs/reruns

import ./book { DeedId, Mark, RestoreFault }
import ./calendar { Date }
import ./dating { BadDate }
import ./display
import ./numbering { BadDraft }
import ./register { Entry, NewBook, Refusal, Register, YearEnd, mark_entry }
import ./session { NameTaken, Receipt, Session }
import ./transaction { Placeholder }

pub type Request =
  | book(NewBook)
  | mark(DeedId, Mark)
  | close(YearEnd)
  | commit(transaction: Text, Date?)

// The entry has to be saved before the clerk is given the answer.
pub data Decision { entry: Entry?, answer: Text, is_refusal: Bool = false }

// The statement changed no book or transaction, and the script can go on.
pub data Refused { reason: Text }

// A refusal is saved, and stands in every later run of the script. The script may have gone on to
// enter the deed another way, or to give the number that it couldn't cancel to a new deed.
pub fn decide(
  request: Request,
  fingerprint: Str,
  register: Register,
  edit session: Session,
) -> Decision {
  // A statement that was refused once is refused again.
  claim if register.refusals.has(fingerprint) {
    succeeds and result.is_refusal and result.entry is none
  }

  // Any other is refused exactly when it breaks a rule.
  claim if not register.refusals.has(fingerprint)
      and not is_stale_commit(request, register, old session) {
    succeeds and result.is_refusal == breaks_rule(request, register, old session)
  }

  // A new refusal is saved. Otherwise what's saved is just what was asked for, unless it's there.
  claim if succeeds and not register.refusals.has(fingerprint) {
    if result.is_refusal {
      saves_refusal(result, fingerprint)
    } else {
      carries_out(result.entry, request, register)
    }
  }

  // A commit, even a stale one, is put to the session, and goes through exactly when it does there.
  claim before Session.commit(asked, name, date, against) {
    identical(asked, old session)
      and request == :commit(name, date)
      and identical(against, register)
  }

  claim if request is :commit(_, _) and not register.refusals.has(fingerprint) {
    Session.commit called and (succeeds and not result.is_refusal) == (Session.commit returned _)
  }

  // The deeds that are saved are then those on the receipt. Nothing else changes the session.
  claim if succeeds and request is :commit(_, _) and not result.is_refusal {
    last Session.commit returned receipt
      and result.answer == describe(receipt)
      and result.entry == if receipt.is_repeat { none } else { Entry.commit(receipt.commit) }
  } else {
    identical(session, old session)
  }

  // The register will take the entry, and will then have every deed that the session can cite.
  claim if succeeds and (old session).is_entered_in(register, []) {
    can_be_entered(result.entry, register, session)
  }

  if register.refusals.get(fingerprint) is some(reason) {
    answer = "{reason} (as in an earlier run; to try afresh, repeat it as the last line)"
    return Decision { entry: none, answer, is_refusal: true }
  }

  grant(request, register, edit session) catch Refused(refused) {
    entry = Entry.refusal(Refusal { fingerprint, reason: refused.reason })
    Decision { entry, answer: refused.reason, is_refusal: true }
  }
}

// Its transaction isn't open, or its name is taken. It may still be a repeat.
spec fn is_stale_commit(request: Request, register: Register, session: Session) -> Bool {
  request is :commit(name, _) and (not session.open.has(name) or register.commits.has(name))
}

// Each arm says when the request is refused.
spec fn breaks_rule(request: Request, register: Register, session: Session) -> Bool {
  is_new = not is_done(request, register)
  match request {
    :book(asked) =>
      register.books.get(asked.name) is some(book) and book.volume_pages != asked.volume_pages
    :mark(deed, :cancelled(_)) =>
      register.deed(deed) is none or (is_new and register.is_cancelled(deed))
    :mark(deed, :restored(_)) => is_new and not register.can_restore(deed)
    :close(end) =>
      is_new and not (register.books.get(end.book) is some(book) and book.has_deed_of(end.year))
    :commit(name, date) =>
      not (session.has_sound_drafts(name, register) and session.can_be_dated(name, date, register))
  }
}

spec fn saves_refusal(decision: Decision, fingerprint: Str) -> Bool {
  decision.entry is some(:refusal(refusal))
    and refusal.fingerprint == fingerprint
    and refusal.reason == decision.answer
}

spec fn carries_out(entry: Entry?, request: Request, register: Register) -> Bool {
  if is_done(request, register) { return entry is none }
  match request {
    :book(asked) => entry is some(:book(saved)) and saved == asked
    :mark(deed, :cancelled(reason)) =>
      entry is some(:cancel(saved)) and saved.deed == deed and saved.reason == reason
    :mark(deed, :restored(reason)) =>
      entry is some(:restore(saved)) and saved.deed == deed and saved.reason == reason
    :close(asked) => entry is some(:close(saved)) and saved == asked
    :commit(name, date) => entry is some(:commit(saved))
      and saved.transaction == name
      and every deed in saved.deeds { deed.date == date }
  }
}

spec fn is_done(request: Request, register: Register) -> Bool {
  match request {
    :book(new_book) => register.books.has(new_book.name)
    :mark(deed, mark) => register.has_mark(deed, mark)
    :close(end) => register.books.get(end.book) is some(book) and book.is_closed(end.year)
    :commit(name, _) => register.commits.has(name)
  }
}

spec fn can_be_entered(entry: Entry?, register: Register, session: Session) -> Bool {
  new = entry else return session.is_entered_in(register, [])
  register.accepts(new)
    and if new is :commit(commit) {
      session.is_entered_in(register, commit.deeds)
    } else {
      session.is_entered_in(register, [])
    }
}

fn grant(request: Request, register: Register, edit session: Session) -> Decision {
  match request {
    :book(new_book) => open_book(new_book, register)
    :mark(deed, mark) => mark_deed(deed, mark, register)
    :close(end) => close(end, register)
    :commit(name, date) => commit(name, date, register, edit session)
  }
}

fn open_book(new_book: NewBook, register: Register) -> Decision {
  NewBook { name, volume_pages } = new_book
  answer = "book {name} has {display.volume_size(volume_pages)}"
  existing = register.books.get(name) else return Decision { entry: Entry.book(new_book), answer }
  if existing.volume_pages != volume_pages {
    fail Refused { reason: "{name} already has {display.volume_size(existing.volume_pages)}" }
  }

  Decision { entry: none, answer }
}

fn mark_deed(deed: DeedId, mark: Mark, register: Register) -> Decision {
  name = display.deed_id(deed)
  if register.deed(deed) is none { fail Refused { reason: "{name} doesn't exist" } }

  // A mark that the deed has ever had is a repeat, however the deed stands now.
  is_cancelled = register.is_cancelled(deed)
  if register.has_mark(deed, mark) {
    return Decision { entry: none, answer: "{name} {describe_mark(mark, is_cancelled)}" }
  }

  cancels = mark is :cancelled(_)
  if cancels {
    if is_cancelled {
      fail Refused { reason: "{name} is already cancelled, for another reason" }
    }
  } else {
    if not is_cancelled { fail Refused { reason: "{name} isn't cancelled" } }
    if register.books[deed.book].restore_fault(deed.number) is some(fault) {
      fail Refused { reason: "{name} {explain_restore(deed.book, fault)}" }
    }
  }

  Decision { entry: mark_entry(deed, mark), answer: "{name} {describe_mark(mark, cancels)}" }
}

fn close(end: YearEnd, register: Register) -> Decision {
  refused = Refused { reason: "{end.book} has no uncancelled deed of {end.year}" }
  book = register.books.get(end.book) else fail refused
  earlier = book.closing(end.year)
  closing = earlier else book.next_closing(end.year) else fail refused

  answer = "{end.book} is closed for {display.closing(closing)}"
  Decision { entry: if earlier is none { Entry.close(end) } else { none }, answer }
}

fn commit(name: Str, date: Date?, register: Register, edit session: Session) -> Decision {
  receipt = session.commit(name, date, register) catch failure {
    match failure {
      BadDraft(bad) => fail Refused { reason: explain(name, bad, session) }
      BadDate(bad) => fail Refused { reason: explain_date(bad) }
      NameTaken(_) => fail Refused { reason: "{name} is already committed, with other deeds" }
      else => fail failure
    }
  }

  answer = describe(receipt)
  Decision { entry: if receipt.is_repeat { none } else { Entry.commit(receipt.commit) }, answer }
}

fn describe(receipt: Receipt) -> Text {
  verb = if receipt.is_repeat { "already committed" } else { "committed" }
  deeds = receipt.placeholders.size.with_noun("deed", "deeds")
  var text = "{receipt.commit.transaction}: {verb} {deeds}"
  for index, deed in receipt.commit.deeds {
    text.add("\n  {display.placeholder(receipt.placeholders[index])} is {display.citation(deed)}")
  }

  text
}

// What's said of a deed that has this mark.
table describe_mark(mark: Mark, is_cancelled: Bool) -> Str {
  :cancelled(_) | true  => "is cancelled"
  :cancelled(_) | false => "was cancelled, and has since been restored"
  :restored(_)  | false => "is restored"
  :restored(_)  | true  => "was restored, and has since been cancelled"
}

fn explain(name: Str, bad: BadDraft, session: Session) -> Text {
  fault = match bad.fault {
    :unknown_book(book) => "is for {book}, and there's no such book"
    :too_long(pages, volume_pages) => "has {pages} pages, and a volume has only {volume_pages}"
    :unknown_deed(id) => "cites {display.deed_id(id)}, which doesn't exist"
    :unnumbered(cited) =>
      "cites {display.placeholder(cited)}, which {why_unnumbered(cited, session)}"
  }

  "{display.placeholder(Placeholder { transaction: name, number: bad.draft })} {fault}"
}

fn explain_date(bad: BadDate) -> Text {
  book = bad.book
  match bad.fault {
    :needs_date => "{book} needs a date"
    :closed(year) => "{book} is closed for {year}"
    :later_deed(number, date) => describe_date(book, number, date)
    :unclosed(year) => "{book} must be closed for {year} first"
  }
}

fn explain_restore(book: Str, fault: RestoreFault) -> Text {
  match fault {
    :out_of_order(number, date) => "would be out of date order: {describe_date(book, number, date)}"
    :bound_with(year) => "is bound with {year}, and is dated in another year"
    :mixed_years(number, date) =>
      "would be bound with another year: {describe_date(book, number, date)}"
  }
}

fn describe_date(book: Str, number: Int, date: Date) -> Text {
  "{display.deed_id(DeedId { book, number })} is dated {date}"
}

fn why_unnumbered(cited: Placeholder, session: Session) -> Text {
  if session.is_rolled_back(cited) { return "was rolled back" }
  is_drafted =
    session.open.get(cited.transaction) is some(open) and cited.number <= open.drafts.size
  if is_drafted { "isn't committed yet" } else { "hasn't been drafted" }
}
