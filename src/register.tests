import ./position { Position }

// A register with the book `sales`, whose volumes have ten pages.
pub fn with_sales() -> Register {
  var register = Register.new()
  register.apply(:book(NewBook { name: "sales", volume_pages: 10 }))
  register
}

// A deed of one page, which cites the sale with the number `cited`.
fn deed_citing(book: Str, number: Int, cited: Int) -> Deed {
  Deed {
    book,
    position: Position { number, volume: 1, first_page: number, last_page: number },
    wording: [:citation(DeedId { book: "sales", number: cited })],
  }
}

fn commit_of(deeds: List<Deed>) -> Entry { :commit(Commit { transaction: "elm", deeds }) }

test "the deeds of a commit may cite each other" {
  var register = with_sales()
  register.apply(commit_of([deed_citing("sales", 1, 2), deed_citing("sales", 2, 1)]))

  expect register.deed(DeedId { book: "sales", number: 2 }) == deed_citing("sales", 2, 1)
  expect register.deed(DeedId { book: "wills", number: 2 }) is none
}

test "an entry that can't come next is refused" {
  (entry, misfit) = each(
    (Entry.book(NewBook { name: "sales", volume_pages: 20 }), Misfit.repeated_book),
    (commit_of([deed_citing("wills", 1, 1)]), Misfit.unknown_book),
    (commit_of([deed_citing("sales", 2, 2)]), Misfit.out_of_place),
    (commit_of([deed_citing("sales", 1, 2)]), Misfit.unknown_deed),
  )

  var register = with_sales()
  expect register.apply(entry) fails failure and failure == misfit
}

test "only a deed that exists can be cancelled, and only once" {
  var register = with_sales()
  cancel = Entry.cancel(SavedMark { deed: DeedId { book: "sales", number: 1 }, reason: "Void" })
  expect register.apply(cancel) fails Misfit.unknown_deed

  register.apply(commit_of([deed_citing("sales", 1, 1)]))
  register.apply(cancel)
  expect register.apply(cancel) fails Misfit.repeated_cancellation
}

test "a transaction is committed only once" {
  var register = with_sales()
  register.apply(commit_of([deed_citing("sales", 1, 1)]))
  expect register.apply(commit_of([deed_citing("sales", 2, 1)])) fails Misfit.repeated_commit
}

test "a statement is refused only once" {
  var register = Register.new()
  refusal = Entry.refusal(Refusal { fingerprint: "f", reason: "No" })
  register.apply(refusal)
  expect register.apply(refusal) fails Misfit.repeated_refusal
}

fn sale_dated(number: Int, date: Str) -> Deed {
  Deed { ..deed_citing("sales", number, 1), date: calendar.parse_date(date) }
}

test "an entry can't have a date that goes backwards, drop the date, or have two" {
  (entry, misfit) = each(
    (commit_of([sale_dated(2, "2026-03-01")]), Misfit.out_of_place),
    (commit_of([sale_dated(2, "")]), Misfit.out_of_place),
    (commit_of([sale_dated(2, "2026-03-02"), sale_dated(3, "2026-03-03")]), Misfit.mixed_dates),
  )

  var register = with_sales()
  register.apply(:commit(Commit { transaction: "oak", deeds: [sale_dated(1, "2026-03-02")] }))
  expect register.apply(entry) fails failure and failure == misfit
}

test "only a year that has a deed can be closed, only once, and its volume takes no more" {
  var register = with_sales()
  close = Entry.close(YearEnd { book: "sales", year: 2026 })
  expect register.apply(close) fails Misfit.unclosable_year

  register.apply(:commit(Commit { transaction: "oak", deeds: [sale_dated(1, "2026-03-02")] }))
  register.apply(close)
  expect register.apply(close) fails Misfit.unclosable_year
  expect register.apply(commit_of([sale_dated(2, "2027-01-04")])) fails Misfit.out_of_place
}

fn cancel_of(number: Int, reason: Str) -> Entry {
  :cancel(SavedMark { deed: DeedId { book: "sales", number }, reason })
}

fn restore_of(number: Int, reason: Str) -> Entry {
  :restore(SavedMark { deed: DeedId { book: "sales", number }, reason })
}

test "cancellations and restorations take turns, and neither uses a reason twice" {
  var register = with_sales()
  expect register.apply(restore_of(1, "Sound")) fails Misfit.unrestorable_deed

  register.apply(commit_of([deed_citing("sales", 1, 1)]))
  expect register.apply(restore_of(1, "Sound")) fails Misfit.unrestorable_deed

  register.apply(cancel_of(1, "Void"))
  expect register.apply(cancel_of(1, "Lost")) fails Misfit.repeated_cancellation

  register.apply(restore_of(1, "Sound"))
  expect register.apply(restore_of(1, "Found")) fails Misfit.unrestorable_deed
  expect register.apply(cancel_of(1, "Void")) fails Misfit.repeated_cancellation

  register.apply(cancel_of(1, "Lost"))
  expect register.apply(restore_of(1, "Sound")) fails Misfit.unrestorable_deed
  register.apply(restore_of(1, "Found"))
}

test "an entry can't restore a deed whose date would go backwards" {
  var register = with_sales()
  register.apply(:commit(Commit { transaction: "oak", deeds: [sale_dated(1, "2026-03-05")] }))
  register.apply(cancel_of(1, "Void"))
  register.apply(commit_of([sale_dated(2, "2026-03-04")]))
  expect register.apply(restore_of(1, "Sound")) fails Misfit.unrestorable_deed
}
