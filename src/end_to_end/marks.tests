// Cancelling and restoring deeds.
import server/scenarios { CommandResult, run_command }
import ./helpers { answers, deed_script, play, refusals, text_of, with_files, with_office }
import ./journals { empty_head, withdrawn_sale_head, withdrawn_sale_journal }

test "a cancelled deed keeps its number and its pages" with scenarios {
  with_office(() => {
    expect play(["elm: begin", "elm: draft sales 4 Elm Street", "elm: commit"]).exit_code == 0
    cancels = play([
      "cancel sales/1 Not signed",
      "cancel sales/1 Not signed",
      "cancel sales/1 Lost",
      "cancel sales/2 Lost",
    ])
    expect cancels.exit_code == 1
    expect cancels.stdout.lines() == [
      "sales/1 is cancelled",
      "sales/1 is cancelled",
      "line 3 refused: sales/1 is already cancelled, for another reason",
      "line 4 refused: sales/2 doesn't exist",
    ]

    expect play(["oak: begin", `oak: draft sales 4 Replaces {sales/1}`, "oak: commit"]).exit_code
      == 0
    expect run_command("register office") == answers([
      "Book sales: 2 deeds, in volumes of 10 pages",
      "Volume 1",
      "  No. 1, pp. 1-4: Elm Street",
      "    CANCELLED: Not signed",
      "  No. 2, pp. 5-8: Replaces sales/1 (vol. 1, pp. 1-4)",
    ])
  })
}

test "a restoration needs a reason, which may be the cancellation's" with scenarios {
  with_office(() => {
    run = play([
      "book wills 10",
      "ash: begin",
      "ash: draft wills 7 A will",
      "ash: draft wills 4 A codicil",
      "ash: commit",
      "cancel wills/1 See the letter",
      "cancel wills/1 Revoked",
      "restore wills/1 See the letter",
    ])
    expect run.exit_code == 1
    expect run.stdout == text_of([
      "book wills has volumes of 10 pages",
      "ash: begun",
      "ash: drafted ash#1",
      "ash: drafted ash#2",
      "ash: committed 2 deeds",
      "  ash#1 is wills/1 (vol. 1, pp. 1-7)",
      "  ash#2 is wills/2 (vol. 2, pp. 1-4)",
      "wills/1 is cancelled",
      "line 7 refused: wills/1 is already cancelled, for another reason",
      "wills/1 is restored",
    ])

    expect run_command("register office wills") == answers([
      "Book wills: 2 deeds, in volumes of 10 pages",
      "Volume 1",
      "  No. 1, pp. 1-7: A will",
      "    CANCELLED: See the letter",
      "    RESTORED: See the letter",
      "  Left blank: pp. 8-10",
      "Volume 2",
      "  No. 2, pp. 1-4: A codicil",
    ])
    expect play(["restore sales/2"])
      == CommandResult { exit_code: 2, stderr: "deeds: line 1: expected a reason\n" }
  })
}

test "an old office's deeds are restored, and the binder's copy shows each step" with scenarios {
  with_files(withdrawn_sale_head, text_of(withdrawn_sale_journal), () => {
    first = play([
      "restore sales/1 Wrong number",
      "cancel sales/2 The buyer withdrew",
      "restore sales/1 Wrong number",
      "restore sales/1 To be sure",
      "restore sales/9 Wrong number",
    ])
    expect first.exit_code == 1
    expect first.stdout == text_of([
      "sales/1 is restored",
      "sales/2 is cancelled",
      "sales/1 is restored",
      "line 4 refused: sales/1 isn't cancelled",
      "line 5 refused: sales/9 doesn't exist",
    ])

    expect play([
      "cancel sales/1 The buyer withdrew",
      "close sales 2026",
      "restore sales/2 The buyer came back",
      "cancel sales/2 Set aside by the court",
      "restore sales/2 The buyer came back",
      "cancel sales/2 The buyer withdrew",
    ])
      == answers([
        "sales/1 was cancelled, and has since been restored",
        "sales is closed for 2026: 2 deeds, Nos. 1-2",
        "sales/2 is restored",
        "sales/2 is cancelled",
        "sales/2 was restored, and has since been cancelled",
        "sales/2 is cancelled",
      ])

    expect run_command("register office --year 2026") == answers([
      "Book sales: 2 deeds, in volumes of 100 pages",
      "Volume 1",
      "  No. 1, 2026-03-02, pp. 1-30: Sale of Oak Farm",
      "    CANCELLED: The buyer withdrew",
      "    RESTORED: Wrong number",
      "  No. 2, 2026-03-05, pp. 31-35: Sale of Elm Street, next to sales/1 (vol. 1, pp. 1-30)",
      "    CANCELLED: The buyer withdrew",
      "    RESTORED: The buyer came back",
      "    CANCELLED: Set aside by the court",
      "  Closed for 2026: 2 deeds, Nos. 1-2",
      "  Left blank: pp. 36-100",
    ])
  })
}

test "a restored deed's date counts again" with scenarios {
  with_office(() => {
    expect refusals([
      "book loans 10",
      deed_script("oak", "sales", "2026-03-05"),
      "cancel sales/1 Void",
      deed_script("cites-it", "loans", "2026-03-01", `{sales/1}`),
      "restore sales/1 Sound",
      deed_script("elm", "sales", "2026-03-04"),
      "elm: commit 2027-01-04",
      deed_script("ash", "loans", "2026-03-04", `{sales/1}`),
      "close sales 2026",
    ])
      == [
        "sales/1 is dated 2026-03-05",
        "sales must be closed for 2026 first",
        "sales/1 is dated 2026-03-05",
      ]
  })
}

test "a deed is restored only between the dates of its neighbours, or on one" with scenarios {
  day = each(1..=5)
  with_office(() => {
    reasons = refusals([
      deed_script("oak", "sales", "2026-03-02"),
      "cancel sales/1 Void",
      deed_script("elm", "sales", "2026-03-0{day}"),
      "cancel sales/2 Void",
      deed_script("ash", "sales", "2026-03-04"),
      "restore sales/1 Sound",
      "restore sales/2 Sound",
    ])
    if day == 1 {
      expect reasons == ["sales/2 would be out of date order: sales/1 is dated 2026-03-02"]
    } else if day == 5 {
      expect reasons == ["sales/2 would be out of date order: sales/3 is dated 2026-03-04"]
    } else {
      expect reasons == []
    }
  })
}

test "of two deeds whose dates clash, only one is in force at a time" with scenarios {
  (date, clash) = each(
    ("2026-03-04", "would be out of date order"),
    ("2027-01-04", "would be bound with another year"),
  )

  with_office(() => {
    expect refusals([
      deed_script("oak", "sales", "2026-03-05"),
      "cancel sales/1 Void",
      deed_script("elm", "sales", date),
      "restore sales/1 Sound",
      "cancel sales/2 Void",
      "restore sales/1 Sound",
      "restore sales/2 Sound",
      "cancel sales/1 Lost",
      "restore sales/2 Sound",
    ])
      == [
        "sales/1 {clash}: sales/2 is dated {date}",
        "sales/2 {clash}: sales/1 is dated 2026-03-05",
      ]
    expect play(["restore sales/1 Sound"])
      == answers(["sales/1 was restored, and has since been cancelled"])
  })
}

test "a deed that's bound with another year stays cancelled" with scenarios {
  date = each("2025-12-31", "2062-03-02")
  with_office(() => {
    expect refusals([
      deed_script("undated", "sales", ""),
      deed_script("oak", "sales", date),
      "cancel sales/1 Void",
      "cancel sales/2 Wrong date",
      deed_script("elm", "sales", "2026-03-02"),
      "close sales 2026",
      "cancel sales/3 Void",
      "restore sales/1 Sound",
      "restore sales/2 Sound",
      "restore sales/3 Sound",
    ]) == ["sales/2 is bound with 2026, and is dated in another year"]
  })
}

test "the reason to refuse a restoration changes as its book goes on" with scenarios {
  with_files(empty_head, "", () => {
    run = play([
      "book wills 10",
      "a: begin",
      "a: draft wills 1 A will",
      "a: commit 2026-03-05",
      "cancel wills/1 Void",
      "b: begin",
      "b: draft wills 1 A codicil",
      "b: commit 2026-03-04",
      "restore wills/1 Sound",
      "cancel wills/2 Void",
      "c: begin",
      "c: draft wills 1 A new will",
      "c: commit 2027-01-04",
      "restore wills/1 Sound",
      "close wills 2027",
      "restore wills/1 Sound",
    ])
    expect run.exit_code == 1
    expect run.stdout == text_of([
      "book wills has volumes of 10 pages",
      "a: begun",
      "a: drafted a#1",
      "a: committed 1 deed",
      "  a#1 is wills/1 (vol. 1, p. 1)",
      "wills/1 is cancelled",
      "b: begun",
      "b: drafted b#1",
      "b: committed 1 deed",
      "  b#1 is wills/2 (vol. 1, p. 2)",
      "line 9 refused: wills/1 would be out of date order: wills/2 is dated 2026-03-04",
      "wills/2 is cancelled",
      "c: begun",
      "c: drafted c#1",
      "c: committed 1 deed",
      "  c#1 is wills/3 (vol. 1, p. 3)",
      "line 14 refused: wills/1 would be bound with another year: wills/3 is dated 2027-01-04",
      "wills is closed for 2027: 3 deeds, Nos. 1-3",
      "line 16 refused: wills/1 is bound with 2027, and is dated in another year",
    ])
  })
}
