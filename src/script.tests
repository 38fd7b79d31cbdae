fn step_in(line: Str) -> Step? {
  if parse(line) is some(:step("elm", step)) { step } else { none }
}

fn request_in(line: Str) -> Request? {
  if parse(line) is some(:request(request)) { request } else { none }
}

test "blank lines and comments are skipped" {
  expect parse(each("", " \t", "# elm: begin", "  #")) is none
}

test "each statement is read" {
  deed = Draft { book: "Käufe", pages: 3, wording: [:words("A  sale #4")] }

  expect request_in("book sales 100") == :book(NewBook { name: "sales", volume_pages: 100 })
  expect request_in("cancel sales/2 Not signed")
    == :mark(DeedId { book: "sales", number: 2 }, :cancelled("Not signed"))
  expect request_in("restore sales/2 Was signed")
    == :mark(DeedId { book: "sales", number: 2 }, :restored("Was signed"))
  expect parse("restore: begin") == :step("restore", :begin)
  expect request_in("close sales 2026") == :close(YearEnd { book: "sales", year: 2026 })
  expect step_in("  elm:\tbegin ") == :begin
  expect step_in("elm: draft  Käufe 3  A  sale #4") == :draft(deed)
  expect step_in("elm: revise #2 Käufe 3 A  sale #4") == :revise(2, deed)
  expect step_in("elm: revise elm#2 Käufe 3 A  sale #4") == :revise(2, deed)
  expect step_in("elm: savepoint a") == :savepoint("a")
  expect step_in("elm: rollback a") == :roll_back_to("a")
  expect step_in("elm: rollback") == :roll_back
  expect request_in("elm: commit") == :commit("elm", none)
  expect request_in("elm: commit  2026-03-02") is some(:commit("elm", some(date)))
    and "{date}" == "2026-03-02"
}

test "wording has citations and doubled braces" {
  expect step_in(`elm: draft sales 1 {#1}{oak#2} é {{#3}} {{{sales/4}}}`) is some(:draft(draft))
    and draft.wording == [
      :placeholder(Placeholder { transaction: "elm", number: 1 }),
      :placeholder(Placeholder { transaction: "oak", number: 2 }),
      :words(` é {#3} {`),
      :deed(DeedId { book: "sales", number: 4 }),
      :words(`}`),
    ]
}

test "a mistyped citation is refused" {
  wording = each(`{#1`, `#1}`, `{}`, `{1}`, `{#0}`, `{#-1}`, `{/1}`, `{a b#1}`, `{sales/}`, `{é`)
  expect parse("elm: draft sales 1 {wording}") fails BadSyntax(bad)
    and bad.expected.starts_with("a citation")
}

test "a mistake says what was expected" {
  (line, expected) = each(
    ("begin", "book, cancel, close, restore, or a transaction's name and a colon"),
    (": begin", "book, cancel, close, restore, or a transaction's name and a colon"),
    ("elm:", "begin, draft, revise, savepoint, rollback or commit"),
    ("elm: commit now", "a real date from the year 1000 on, written YYYY-MM-DD"),
    ("elm: commit 2026-03-02 now", "the end of the line"),
    ("elm: savepoint", "the name of a savepoint"),
    ("cancel elm#1 Void", "a deed, such as sales/1"),
    ("cancel sales/1 ", "a reason"),
    ("restore elm#1 Sound", "a deed, such as sales/1"),
    ("restore sales/1 ", "a reason"),
    ("close", "the name of a book"),
    ("close sales", "a year, from 1000 to 9999"),
    ("close sales 2026-12-31", "a year, from 1000 to 9999"),
    ("close sales 2026 2027", "the end of the line"),
    ("book a/b 10", "the name of a book"),
    ("book sales 0", "a number of pages, from 1 up"),
    ("book sales 9223372036854775808", "a number of pages, from 1 up"),
    ("elm: draft sales 3", "the deed's wording"),
    ("elm: revise oak#1 sales 3 A sale", "one of this transaction's placeholders, such as #1"),
  )

  expect parse(line) fails BadSyntax(bad) and bad.expected == expected
}

expect parse([0xff]) fails BadSyntax { expected: "UTF-8 text" }

fn fingerprint_of(text: Str) -> Text {
  var script = Script.new()
  for line in text.lines() { _ = script.read(line) }
  script.fingerprint()
}

test "a fingerprint is the SHA-256 of the statements, without comments or outer blanks" {
  text = each("elm: begin\nelm: commit", "# Elm\n\n  elm: begin\t\n# Sign it\nelm: commit ")
  expect fingerprint_of(text) == "d2cd10f84d07e96b5a70bf8412700a1ed02ccdc48a8f0477ee72f48532eda610"
}
