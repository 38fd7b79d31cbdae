// The dates of deeds, and the closing of years.
import server/scenarios { CommandResult, run_command }
import ./helpers { answers, deed_script, play, refusals, text_of, with_files, with_office }
import ./journals { empty_head, old_mill_head, old_mill_journal }

test "a commit gives its date to all of its deeds" with scenarios {
  with_office(() => {
    expect play([
      deed_script("oak", "sales", ""),
      "elm: begin",
      "elm: draft sales 2 Elm Street",
      `elm: draft sales 1 Cellar of {#1}`,
      "elm: commit 2026-03-02",
    ]).exit_code == 0
    expect run_command("register office").stdout.lines()[2..] == [
      "  No. 1, p. 1: A deed",
      "  No. 2, 2026-03-02, pp. 2-3: Elm Street",
      "  No. 3, 2026-03-02, p. 4: Cellar of sales/2 (vol. 1, pp. 2-3)",
    ]
  })
}

test "a date can't be before that of the book's last uncancelled deed" with scenarios {
  with_office(() => {
    for day in 2..=5 {
      expect refusals([deed_script("t{day}", "sales", "2026-03-0{day}")]) == []
    }

    expect refusals([
      deed_script("elm", "sales", "2026-03-02"),
      "cancel sales/3 Wrong date",
      "elm: commit 2026-03-02",
      "cancel sales/4 Wrong date",
      "elm: commit 2026-03-02",
      "cancel sales/2 Wrong date",
      "elm: commit 2026-03-02",
    ])
      == [
        "sales/4 is dated 2026-03-05",
        "sales/4 is dated 2026-03-05",
        "sales/2 is dated 2026-03-03",
      ]
  })
}

test "a book that has had a date needs one, and the commit is refused whole" with scenarios {
  with_office(() => {
    expect refusals([
      "book loans 10",
      deed_script("oak", "sales", "2026-03-02"),
      "cancel sales/1 Void",
      "elm: begin",
      "elm: draft loans 1 A loan",
      "elm: draft sales 1 A sale",
      "elm: commit",
    ]) == ["sales needs a date"]
    expect play([deed_script("ash", "loans", "")]).stdout.contains("ash#1 is loans/1 ")
  })
}

test "a deed can cite a later one only if that's cancelled" with scenarios {
  citation = each(`{sales/1}`, `{oak#1}`)
  with_office(() => {
    expect refusals([
      "book loans 10",
      deed_script("oak", "sales", "2026-03-05"),
      deed_script("same-day", "sales", "2026-03-05", citation),
      deed_script("undated", "loans", "", citation),
      deed_script("elm", "loans", "2026-03-04", citation),
      "cancel sales/1 Wrong date",
      "elm: commit 2026-03-04",
    ]) == ["sales/1 is dated 2026-03-05"]
  })
}

test "a year is closed before the next begins, and then takes no more deeds" with scenarios {
  with_office(() => {
    expect refusals([
      deed_script("oak", "sales", "2024-12-31"),
      deed_script("elm", "sales", "2026-01-01"),
      "close sales 2024",
      "elm: commit 2026-01-01",
      "close sales 2025",
      "close sales 2026",
      "cancel sales/2 Void",
      deed_script("ash", "sales", "2024-12-31"),
      "ash: commit 2025-06-01",
      "ash: commit 2026-12-31",
      "ash: commit 2027-01-01",
    ])
      == [
        "sales must be closed for 2024 first",
        "sales has no uncancelled deed of 2025",
        "sales is closed for 2026",
        "sales is closed for 2026",
        "sales is closed for 2026",
      ]
  })
}

test "a mistyped date is cured by cancelling its deed, and years may be skipped" with scenarios {
  with_files(empty_head, "", () => {
    run = play([
      "book wills 10",
      "a: begin",
      "a: draft wills 4 A will",
      "a: commit 2042-02-28",
      "cancel wills/1 Wrong date",
      "b: begin",
      `b: draft wills 6 A will, in place of {a#1}`,
      "b: commit 2024-02-29",
      "close wills 2024",
      "c: begin",
      "c: draft wills 9 A codicil",
      "c: commit 2026-05-01",
      "close wills 2026",
      "d: begin",
      "d: draft wills 1 Another codicil",
      "d: commit 2027-02-29",
    ])
    expect run.exit_code == 2 and run.stderr.starts_with("deeds: line 16: expected a real date")
    expect run.stdout == text_of([
      "book wills has volumes of 10 pages",
      "a: begun",
      "a: drafted a#1",
      "a: committed 1 deed",
      "  a#1 is wills/1 (vol. 1, pp. 1-4)",
      "wills/1 is cancelled",
      "b: begun",
      "b: drafted b#1",
      "b: committed 1 deed",
      "  b#1 is wills/2 (vol. 1, pp. 5-10)",
      "wills is closed for 2024: 2 deeds, Nos. 1-2",
      "c: begun",
      "c: drafted c#1",
      "c: committed 1 deed",
      "  c#1 is wills/3 (vol. 2, pp. 1-9)",
      "wills is closed for 2026: 1 deed, No. 3",
      "d: begun",
      "d: drafted d#1",
    ])

    wills = [
      "Book wills: 3 deeds, in volumes of 10 pages",
      "Volume 1",
      "  No. 1, 2042-02-28, pp. 1-4: A will",
      "    CANCELLED: Wrong date",
      "  No. 2, 2024-02-29, pp. 5-10: A will, in place of wills/1 (vol. 1, pp. 1-4)",
      "  Closed for 2024: 2 deeds, Nos. 1-2",
      "Volume 2",
      "  No. 3, 2026-05-01, pp. 1-9: A codicil",
      "  Closed for 2026: 1 deed, No. 3",
      "  Left blank: p. 10",
    ]
    expect run_command("register office wills") == answers(wills)
    expect run_command("register office wills --year 2024") == answers(wills[..6])
    expect run_command("register office wills --year 2026") == answers(wills[..1] + wills[6..])
  })
}

test "an old office takes dates, is closed, and prints the binder's copy" with scenarios {
  with_files(old_mill_head, text_of(old_mill_journal), () => {
    first = play([
      "oak: begin",
      `oak: draft sales 30 Sale of Oak Farm, paid for by {#2}`,
      `oak: draft loans 9 Loan for {#1}`,
      "oak: commit 2026-03-02",
      "elm: begin",
      "elm: draft sales 5 Sale of Elm Street",
      "elm: commit",
      "elm: commit 2026-03-01",
      "elm: commit 2026-03-02",
      "ash: begin",
      `ash: draft sales 2 Correction of {sales/2}`,
      "ash: commit 2027-01-04",
      "close sales 2027",
      "close sales 2026",
      "ash: commit 2026-12-31",
      "ash: commit 2027-01-04",
    ])
    expect first.exit_code == 1
    expect first.stdout == text_of([
      "oak: begun",
      "oak: drafted oak#1",
      "oak: drafted oak#2",
      "oak: committed 2 deeds",
      "  oak#1 is sales/2 (vol. 1, pp. 11-40)",
      "  oak#2 is loans/1 (vol. 1, pp. 1-9)",
      "elm: begun",
      "elm: drafted elm#1",
      "line 7 refused: sales needs a date",
      "line 8 refused: sales/2 is dated 2026-03-02",
      "elm: committed 1 deed",
      "  elm#1 is sales/3 (vol. 1, pp. 41-45)",
      "ash: begun",
      "ash: drafted ash#1",
      "line 12 refused: sales must be closed for 2026 first",
      "line 13 refused: sales has no uncancelled deed of 2027",
      "sales is closed for 2026: 3 deeds, Nos. 1-3",
      "line 15 refused: sales is closed for 2026",
      "ash: committed 1 deed",
      "  ash#1 is sales/4 (vol. 2, pp. 1-2)",
    ])

    second = play([
      "oak: begin",
      `oak: draft sales 30 Sale of Oak Farm, paid for by {#2}`,
      `oak: draft loans 9 Loan for {#1}`,
      "oak: commit 2027-01-04",
      "oak: commit 2026-03-02",
      "cancel sales/3 The buyer withdrew",
      "close sales 2026",
      "fir: begin",
      `fir: draft loans 4 Loan for {sales/4}`,
      "fir: commit 2026-12-30",
      "fir: rollback",
      "close wills 2026",
    ])
    expect second.exit_code == 1
    expect second.stdout == text_of([
      "oak: begun",
      "oak: drafted oak#1",
      "oak: drafted oak#2",
      "line 4 refused: oak is already committed, with other deeds",
      "oak: already committed 2 deeds",
      "  oak#1 is sales/2 (vol. 1, pp. 11-40)",
      "  oak#2 is loans/1 (vol. 1, pp. 1-9)",
      "sales/3 is cancelled",
      "sales is closed for 2026: 3 deeds, Nos. 1-3",
      "fir: begun",
      "fir: drafted fir#1",
      "line 10 refused: sales/4 is dated 2027-01-04",
      "fir: rolled back",
      "line 12 refused: wills has no uncancelled deed of 2026",
    ])

    loans = [
      "Book loans: 1 deed, in volumes of 50 pages",
      "Volume 1",
      "  No. 1, 2026-03-02, pp. 1-9: Loan for sales/2 (vol. 1, pp. 11-40)",
    ]
    bound = [
      "Book sales: 4 deeds, in volumes of 100 pages",
      "Volume 1",
      "  No. 1, pp. 1-10: Sale of the Old Mill",
      "  No. 2, 2026-03-02, pp. 11-40: Sale of Oak Farm, paid for by loans/1 (vol. 1, pp. 1-9)",
      "  No. 3, 2026-03-02, pp. 41-45: Sale of Elm Street",
      "    CANCELLED: The buyer withdrew",
      "  Closed for 2026: 3 deeds, Nos. 1-3",
      "  Left blank: pp. 46-100",
    ]
    unbound = [
      "Volume 2",
      "  No. 4, 2027-01-04, pp. 1-2: Correction of sales/2 (vol. 1, pp. 11-40)",
    ]
    expect run_command("register office") == answers(loans[..] + [""] + bound + unbound)
    expect run_command("register office --year 2026") == answers(bound)
    expect run_command("register office loans --year 2026")
      == CommandResult { exit_code: 2, stderr: "deeds: loans is not closed for 2026\n" }
  })
}
