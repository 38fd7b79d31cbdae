import ./numbering { BadDraft }
import ./register { with_sales }
import ./transaction { DraftPhrase }

fn with_open(names: [Str]) -> Session {
  var session = Session.new()
  for name in names { session.begin(name) }
  session
}

fn sale(cites: [Placeholder]) -> Draft {
  Draft { book: "sales", pages: 1, wording: cites.map(cited => DraftPhrase.placeholder(cited)) }
}

fn commit_numbers(edit session: Session, name: Str, edit register: Register) -> List<Int> {
  commit = session.commit(name, none, register).commit
  register.apply(:commit(commit))
  commit.deeds.map(deed => deed.position.number)
}

test "numbers follow the order of commits, and abandoned work leaves no gap" {
  var register = with_sales(), session = with_open(["elm", "oak", "ash"])
  for name in ["elm", "oak", "ash", "elm"] { _ = session.draft(name, sale([])) }
  session.roll_back("oak")

  expect commit_numbers(edit session, "ash", edit register) == [1]
  expect commit_numbers(edit session, "elm", edit register) == [2, 3]
}

test "a transaction can't commit until it stops citing a rolled-back placeholder" {
  var register = with_sales(), session = with_open(["elm"])
  session.set_savepoint("elm", "a")
  dropped = session.draft("elm", sale([]))
  session.roll_back_to("elm", "a")
  citing = session.draft("elm", sale([dropped]))
  expect session.commit("elm", none, register) fails BadDraft { draft: 2, .. }

  session.revise(citing, sale([]))
  expect commit_numbers(edit session, "elm", edit register) == [1]
}

test "a citation of another transaction's placeholder depends on how that one ends" {
  var register = with_sales(), session = with_open(["elm", "oak"])
  cited = session.draft("oak", sale([]))
  _ = session.draft("elm", sale([cited]))
  expect session.commit("elm", none, register) fails BadDraft { .. }

  if each(true, false) {
    session.roll_back("oak")
    expect session.commit("elm", none, register) fails BadDraft { .. }
  } else {
    expect commit_numbers(edit session, "oak", edit register) == [1]
    expect session.commit("elm", none, register).commit.deeds[0].wording
      == [:citation(DeedId { book: "sales", number: 1 })]
  }
}

test "a transaction that has ended takes no more steps, and keeps its name" {
  var session = with_open(["elm"])
  session.roll_back("elm")

  expect session.draft("elm", sale([])) fails Misstep.not_open("elm")
  expect session.begin("elm") fails Misstep.name_in_use("elm")
}
