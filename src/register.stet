// All that the office has committed. It changes only by entries, which are what the journal saves.
import json { Json }
import ./book { Book, Deed, DeedId, Mark }
import ./calendar { Date, Year }
import ./position { Pages, Position, follows, is_within_volume }

pub type Entry =
  | book(NewBook)
  | commit(Commit)
  | cancel(SavedMark)
  | refusal(Refusal)
  | close(YearEnd)
  | restore(SavedMark)

pub Entry is Json { is_saved = true }

pub data NewBook { name: Text, volume_pages: Pages }
pub data Commit { transaction: Text, deeds: List<Deed> }
pub data YearEnd { book: Text, year: Year }

// A `Mark` as the journal has it, where the entry's case says which kind it is.
pub data SavedMark { deed: DeedId, reason: Text }

// `fingerprint` identifies one statement of one script.
pub data Refusal { fingerprint: Text, reason: Text }

pub fn mark_entry(deed: DeedId, mark: Mark) -> Entry {
  match mark {
    :cancelled(reason) => :cancel(SavedMark { deed, reason })
    :restored(reason) => :restore(SavedMark { deed, reason })
  }
}

// An entry that can't come next. Only a bug or a forged journal makes one.
pub table Misfit        | message: Str {
  repeated_book         | "opens a book again"
  repeated_commit       | "commits a transaction again"
  mixed_dates           | "has deeds of different dates"
  unknown_book          | "has a deed for a book that isn't open"
  out_of_place          | "has a deed that doesn't come next in its book"
  unknown_deed          | "names a deed that doesn't exist"
  repeated_cancellation | "cancels a deed again"
  repeated_refusal      | "refuses a statement again"
  unclosable_year       | "closes a year that can't be closed"
  unrestorable_deed     | "restores a deed that can't be restored"
}

pub type Register {
  pub readonly books: Map<Text, Book> = Map(),
  pub readonly commits: Map<Text, List<DeedId>> = Map(),  // by the transaction's name
  pub readonly refusals: Map<Text, Text> = Map(),  // the reason, by the statement's fingerprint
}
  // Each deed is in the book that it names.
  claim every name, book in @books {
    every deed in book.deeds { deed.book == name }
  }
  // No book is lost or resized, and no deed is removed, moved, redated or reworded.
  claim every method { keeps_deeds((old self).books, @books) }
  // A closing is final.
  claim every method { keeps_closings((old self).books, @books) }
  // So is each mark under a deed, and its place among the others.
  claim every method {
    every id: DeedId { begins_with(@history(id), (old self).history(id)) }
  }
  // So is a commit.
  claim every method {
    every name, ids in (old self).commits { @commits.get(name) == ids }
  }
  // So is a refusal.
  claim every method {
    every fingerprint, reason in (old self).refusals { @refusals.get(fingerprint) == reason }
  }

pub spec fn keeps_deeds(before: Map<Text, Book>, after: Map<Text, Book>) -> Bool {
  every name, was in before {
    after.get(name) is some(now)
      and now.volume_pages == was.volume_pages
      and now.deeds.size >= was.deeds.size
      and every i in 0..was.deeds.size { now.deeds[i] == was.deeds[i] }
  }
}

spec fn keeps_closings(before: Map<Text, Book>, after: Map<Text, Book>) -> Bool {
  every name, was in before {
    after.get(name) is some(now)
      and now.closings.size >= was.closings.size
      and every k in 0..was.closings.size { now.closings[k] == was.closings[k] }
  }
}

pub spec fn begins_with(marks: [Mark], first: [Mark]) -> Bool {
  marks.size >= first.size and marks[..first.size] == first
}

// Each book has gained the deeds that are for it, in their order, and no others.
pub spec fn gains(before: Map<Text, Book>, deeds: [Deed], after: Map<Text, Book>) -> Bool {
  every name: Text {
    if before.get(name) is some(was) {
      after.get(name) is some(now)
        and now.volume_pages == was.volume_pages
        and now.deeds == was.deeds + deeds.filter(deed => deed.book == name)
        and identical(now.marks, was.marks)
        and now.closings == was.closings
    } else {
      not after.has(name)
    }
  }
}

// The map has the new key, and is otherwise as it was.
spec fn adds_key<K: Key, V>(before: Map<K, V>, key: K, after: Map<K, V>) -> Bool {
  not before.has(key) and after.has(key) and every other: K {
    other == key or identical(after.get(other), before.get(other))
  }
}

// Each of the commit's deeds is under its own number and listed under the commit's name, and
// nothing else has changed.
spec fn adds_commit(before: Register, commit: Commit, after: Register) -> Bool {
  gains(before.books, commit.deeds, after.books)
    and every deed in commit.deeds { after.deed(deed.id()) == deed }
    and adds_key(before.commits, commit.transaction, after.commits)
    and after.commits[commit.transaction] == commit.deeds.map(deed => deed.id())
    and identical(after, Register { ..before, books: after.books, commits: after.commits })
}

// Both have the book with this name, with the same size and deeds. Every other book is as it was.
spec fn annotates_only(before: Map<Text, Book>, name: Str, after: Map<Text, Book>) -> Bool {
  before.get(name) is some(was)
    and after.get(name) is some(now)
    and now.volume_pages == was.volume_pages
    and now.deeds == was.deeds
    and every other: Text {
      other == name or identical(after.get(other), before.get(other))
    }
}

// The deed has the mark below its earlier ones, and nothing else has changed.
spec fn adds_mark(before: Register, id: DeedId, mark: Mark, after: Register) -> Bool {
  annotates_only(before.books, id.book, after.books)
    and after.books[id.book].closings == before.books[id.book].closings
    and after.history(id) == before.history(id) + [mark]
    and every other: DeedId { other == id or after.history(other) == before.history(other) }
    and identical(after, Register { ..before, books: after.books })
}

pub fn Register.new() -> Register { Register {} }

pub fn Register.deed(self, id: DeedId) -> read Deed? {
  // It finds the deed with that book and number, if there is one, and never another.
  claim if result is some(deed) { deed.book == id.book and deed.position.number == id.number }
  claim if @books.get(id.book) is some(book) and 1 <= id.number <= book.deeds.size {
    result == book.deeds[id.number - 1]
  } else {
    result is none
  }

  (try @books.get(id.book)).deed(id.number)
}

pub spec fn Register.history(self, id: DeedId) -> [Mark] {
  if @books.get(id.book) is some(book) { book.history(id.number) } else { [] }
}

pub fn Register.has_mark(self, id: DeedId, mark: Mark) -> Bool {
  @books.get(id.book) is some(book) and book.has_mark(id.number, mark)
}

pub fn Register.is_cancelled(self, id: DeedId) -> Bool {
  @books.get(id.book) is some(book) and book.is_cancelled(id.number)
}

// Returns none if the deed is missing, undated or cancelled.
pub fn Register.standing_date(self, id: DeedId) -> Date? {
  (try @books.get(id.book)).standing_date(id.number)
}

pub spec fn Register.takes_date(self, name: Str, date: Date?) -> Bool {
  @books.get(name) is some(book) and book.takes_date(date)
}

pub spec fn Register.can_restore(self, id: DeedId) -> Bool {
  @books.get(id.book) is some(book) and book.is_cancelled(id.number) and book.takes_back(id.number)
}

pub spec fn Register.has_deeds_of(self, earlier: Register) -> Bool {
  every id: DeedId { earlier.deed(id) is none or @deed(id) == earlier.deed(id) }
}

// The entry can come next.
pub spec fn Register.accepts(self, entry: Entry) -> Bool {
  opaque

  match entry {
    :book(new_book) => not @books.has(new_book.name)
    :commit(commit) => not @commits.has(commit.transaction)
      and come_next(@books, commit.deeds)
      and @knows_citations(commit.deeds)
      and @takes_dates(commit.deeds)
    :cancel(cancellation) => @deed(cancellation.deed) is not none
      and not @is_cancelled(cancellation.deed)
      and not @has_mark(cancellation.deed, :cancelled(cancellation.reason))
    :refusal(refusal) => not @refusals.has(refusal.fingerprint)
    :close(end) => @books.get(end.book) is some(book)
      and book.has_deed_of(end.year)
      and not book.is_closed(end.year)
    :restore(restoration) => @can_restore(restoration.deed)
      and not @has_mark(restoration.deed, :restored(restoration.reason))
  }
}

// Each deed is in the position that comes next, once those before it are in their books.
pub spec fn come_next(books: Map<Text, Book>, deeds: [Deed]) -> Bool {
  every i in 0..deeds.size { comes_next(books, deeds[..i], deeds[i]) }
}

pub spec fn comes_next(books: Map<Text, Book>, earlier: [Deed], deed: Deed) -> Bool {
  books.get(deed.book) is some(book)
    and is_within_volume(deed.position, book.volume_pages)
    and follows(last_position(book, deed.book, earlier), deed.position, book.volume_pages)
}

// Where the book with this name would end, if it gained those of the deeds that are for it.
pub spec fn last_position(book: Book, name: Str, deeds: [Deed]) -> Position {
  last = deeds.last() else return book.last_position()
  if last.book == name { last.position } else { last_position(book, name, deeds[..deeds.size - 1]) }
}

// The deeds all have one date, or none, and their books take it.
pub spec fn Register.takes_dates(self, deeds: [Deed]) -> Bool {
  every deed in deeds {
    deed.date == deeds[0].date and @takes_date(deed.book, deed.date)
  }
}

// The deeds cite only each other, and those in the register.
pub spec fn Register.knows_citations(self, deeds: [Deed]) -> Bool {
  every deed in deeds {
    every phrase in deed.wording {
      if phrase is :citation(id) { @deed(id) is not none or has_deed(deeds, id) }
    }
  }
}

pub spec fn has_deed(deeds: [Deed], id: DeedId) -> Bool {
  any deed in deeds { deed.id() == id }
}

// After a failure the register may hold part of the entry, so don't go on using it.
pub fn Register.apply(edit self, entry: Entry) {
  claim succeeds == (old self).accepts(entry)

  // A new book is empty, and nothing else changes.
  claim if succeeds and entry is :book(new_book) {
    adds_key(old @books, new_book.name, @books)
      and @books[new_book.name].volume_pages == new_book.volume_pages
      and @books[new_book.name].deeds.is_empty()
      and identical(self, Register { ..old self, books: @books })
  }

  // A commit adds exactly its deeds.
  claim if succeeds and entry is :commit(commit) { adds_commit(old self, commit, self) }

  // A cancellation marks only the deed that it names.
  claim if succeeds and entry is :cancel(cancellation) {
    adds_mark(old self, cancellation.deed, :cancelled(cancellation.reason), self)
  }

  // So does a restoration.
  claim if succeeds and entry is :restore(restoration) {
    adds_mark(old self, restoration.deed, :restored(restoration.reason), self)
  }

  // A closing adds its book's next closing, and nothing else changes.
  claim if succeeds and entry is :close(end) {
    annotates_only(old @books, end.book, @books)
      and (old @books)[end.book].next_closing(end.year) is some(closing)
      and @books[end.book].closings == (old @books)[end.book].closings + [closing]
      and identical(@books[end.book].marks, (old @books)[end.book].marks)
      and identical(self, Register { ..old self, books: @books })
  }

  // A refusal touches no book.
  claim if succeeds and entry is :refusal(refusal) {
    adds_key(old @refusals, refusal.fingerprint, @refusals)
      and @refusals[refusal.fingerprint] == refusal.reason
      and identical(self, Register { ..old self, refusals: @refusals })
  }

  match entry {
    :book(new_book) => @open_book(new_book)
    :commit(commit) => @add_deeds(commit)
    :cancel(saved) => @add_mark(saved.deed, :cancelled(saved.reason))
    :refusal(refusal) => @add_refusal(refusal)
    :close(end) => @close(end)
    :restore(saved) => @add_mark(saved.deed, :restored(saved.reason))
  }
}

fn Register.open_book(edit self, new_book: NewBook) {
  if @books.has(new_book.name) { fail Misfit.repeated_book }
  @books[new_book.name] = Book.new(new_book.volume_pages)
}

fn Register.add_deeds(edit self, commit: Commit) {
  claim succeeds == (old self).accepts(:commit(commit))
  claim if succeeds { adds_commit(old self, commit, self) }

  if @commits.has(commit.transaction) { fail Misfit.repeated_commit }
  @commits[commit.transaction] = commit.deeds.map(deed => deed.id())

  for index, deed in commit.deeds {
    invariant gains(old @books, commit.deeds[..index], @books)
    invariant every i in 0..index { @deed(commit.deeds[i].id()) == commit.deeds[i] }
    invariant come_next(old @books, commit.deeds[..index])
    invariant every name, was in old @books {
      @books[name].last_position() == last_position(was, name, commit.deeds[..index])
    }

    invariant every id: DeedId {
      (@deed(id) is not none)
        == ((old self).deed(id) is not none or has_deed(commit.deeds[..index], id))
    }

    invariant (old self).takes_dates(commit.deeds[..index])
    invariant every name, was in old @books {
      commit.deeds.is_empty()
        or @books[name].takes_date(commit.deeds[0].date) == was.takes_date(commit.deeds[0].date)
    }

    if deed.date != commit.deeds[0].date { fail Misfit.mixed_dates }
    edit book = @books.get(deed.book) else fail Misfit.unknown_book
    if not book.add(deed) { fail Misfit.out_of_place }
  }

  // This comes last, since a deed may cite a later one in the same commit.
  for deed in commit.deeds {
    for phrase in deed.wording {
      if phrase is :citation(id) and @deed(id) is none { fail Misfit.unknown_deed }
    }
  }
}

fn Register.add_mark(edit self, id: DeedId, take mark: Mark) {
  missing: Misfit = if mark is :cancelled(_) { :unknown_deed } else { :unrestorable_deed }
  edit book = @books.get(id.book) else fail missing
  if book.deed(id.number) is none { fail missing }

  is_repeat = book.has_mark(id.number, mark)
  is_cancelled = book.is_cancelled(id.number)
  match mark {
    :cancelled(_) => if is_repeat or is_cancelled { fail Misfit.repeated_cancellation }
    :restored(_) => if is_repeat or not is_cancelled or book.restore_fault(id.number) is not none {
      fail Misfit.unrestorable_deed
    }
  }

  book.add_mark(id.number, mark)
}

fn Register.add_refusal(edit self, refusal: Refusal) {
  if @refusals.has(refusal.fingerprint) { fail Misfit.repeated_refusal }
  @refusals[refusal.fingerprint] = refusal.reason
}

fn Register.close(edit self, end: YearEnd) {
  edit book = @books.get(end.book) else fail Misfit.unclosable_year
  if not book.close(end.year) { fail Misfit.unclosable_year }
}
