// The printed register, and the binder's copy.
import server/scenarios { CommandResult, run_command }
import ./helpers { answers, deed_script, play, refusals, text_of, with_office }

test "the register shows volumes, blank pages and filled-in citations" with scenarios {
  with_office(() => {
    expect play([
      "book loans 3",
      "elm: begin",
      `elm: draft sales 6 Sale, paid for by {#2}`,
      `elm: draft loans 3 Loan for {#1}`,
      "elm: draft sales 5 Cellar",
      "elm: commit",
      "oak: begin",
      `oak: draft loans 1 Adds to {loans/1} and {elm#3}, {{sic}}`,
      "oak: commit",
    ]).exit_code == 0

    loans = [
      "Book loans: 2 deeds, in volumes of 3 pages",
      "Volume 1",
      "  No. 1, pp. 1-3: Loan for sales/1 (vol. 1, pp. 1-6)",
      "Volume 2",
      `  No. 2, p. 1: Adds to loans/1 (vol. 1, pp. 1-3) and sales/2 (vol. 2, pp. 1-5), {sic}`,
    ]
    sales = [
      "Book sales: 2 deeds, in volumes of 10 pages",
      "Volume 1",
      "  No. 1, pp. 1-6: Sale, paid for by loans/1 (vol. 1, pp. 1-3)",
      "  Left blank: pp. 7-10",
      "Volume 2",
      "  No. 2, pp. 1-5: Cellar",
    ]

    expect run_command("register office").stdout == "{text_of(loans)}\n{text_of(sales)}"
    expect run_command("register office sales") == answers(sales)
    expect run_command("register office wills")
      == CommandResult { exit_code: 2, stderr: "deeds: there's no book named wills\n" }
  })
}

test "a deed's wording can't write over the lines around it" with scenarios {
  with_office(() => {
    expect play(["elm: begin", "elm: draft sales 1 a\u{8}\u{1b}[Ab", "elm: commit"]).exit_code == 0
    expect run_command("register office").stdout.ends_with("p. 1: a\u{fffd}\u{fffd}[Ab\n")
  })
}

test "a reason is plain text, and can't write over the lines around it" with scenarios {
  with_office(() => {
    expect refusals([deed_script("yew", "sales", "")]) == []
    expect refusals(["cancel sales/1 a\u{8}b", "restore sales/1 \{sales/1}\u{1b}[A"]) == []
    expect run_command("register office").stdout
      .ends_with("    CANCELLED: a\u{fffd}b\n    RESTORED: \{sales/1}\u{fffd}[A\n")
  })
}

test "the binder's copy needs a year that's closed" with scenarios {
  (arguments, message) = each(
    ("--year 2026", "the books are not closed for 2026"),
    ("wills --year 2026", "wills is not closed for 2026"),
    ("--year 02026", "--year takes a year, from 1000 to 9999"),
  )

  with_office(() => {
    expect play([deed_script("oak", "sales", "2026-03-02")]).exit_code == 0
    expect run_command("register office {arguments}")
      == CommandResult { exit_code: 2, stderr: "deeds: {message}\n" }
  })
}
