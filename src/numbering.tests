import ./register { Commit, NewBook }

// Both books have volumes of ten pages, and sales/1 takes up four.
fn sample_register() -> Register {
  var register = Register.new()
  for name in ["sales", "loans"] { register.apply(:book(NewBook { name, volume_pages: 10 })) }
  register.apply(:commit(Commit { transaction: "oak", deeds: [deed("sales", 1, 1, 1, 4, [])] }))
  register
}

fn deed(book: Str, number: Int, volume: Int, first: Int, last: Int, cites: [DeedId]) -> Deed {
  Deed {
    book,
    position: Position { number, volume, first_page: first, last_page: last },
    wording: cites.map(cited => Phrase.citation(cited)),
  }
}

fn id(book: Str, number: Int) -> DeedId { DeedId { book, number } }

fn cite(transaction: Str, number: Int) -> DraftPhrase {
  :placeholder(Placeholder { transaction, number })
}

fn draft(book: Str, pages: Pages, wording: [DraftPhrase]) -> Draft? {
  Draft { book, pages, wording }
}

// Numbers the drafts of elm. Before it, oak rolled back oak#1 and committed oak#2 as sales/1.
fn number_elm(drafts: [Draft?]) -> List<Deed?> {
  var outcomes = Map<Text, List<DeedId?>>()
  outcomes["oak"] = [none, id("sales", 1)]
  number_drafts(sample_register(), outcomes, "elm", drafts, none)
}

test "each book goes on from its last deed, and a rolled-back draft takes no number" {
  expect number_elm([draft("sales", 5, []), none, draft("loans", 2, []), draft("sales", 2, [])])
    == [
      deed("sales", 2, 1, 5, 9, []),
      none,
      deed("loans", 1, 1, 1, 2, []),
      deed("sales", 3, 2, 1, 2, []),
    ]
}

test "citations of earlier, later and committed deeds are filled in" {
  sale = draft("sales", 1, [cite("elm", 3), cite("oak", 2)])
  loan = draft("loans", 1, [cite("elm", 1), cite("elm", 3), :deed(id("sales", 1))])

  expect number_elm([sale, none, loan]) == [
    deed("sales", 2, 1, 5, 5, [id("loans", 1), id("sales", 1)]),
    none,
    deed("loans", 1, 1, 1, 1, [id("sales", 2), id("loans", 1), id("sales", 1)]),
  ]
}

test "a placeholder that has no number can't be cited" {
  (transaction, number) = each(("elm", 1), ("elm", 3), ("oak", 1), ("oak", 3), ("ash", 1))
  expect number_elm([none, draft("sales", 1, [cite(transaction, number)])]) fails BadDraft(bad)
    and bad == BadDraft { draft: 2, fault: :unnumbered(Placeholder { transaction, number }) }
}

test "a draft can't cite a number by guessing it" {
  expect number_elm([draft("sales", 1, [:deed(id("sales", 2))])]) fails BadDraft(bad)
    and bad.fault == :unknown_deed(id("sales", 2))
}

test "a draft needs a book whose volumes can hold it" {
  expect number_elm([draft("wills", 1, [])]) fails BadDraft { fault: :unknown_book("wills"), .. }
  expect number_elm([draft("sales", 11, [])]) fails BadDraft { fault: :too_long(11, 10), .. }
}
