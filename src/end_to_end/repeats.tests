// Running a statement again: what went through isn't entered twice, and what was refused stays so.
import tasks
import server/scenarios { CommandResult, main_host, power_loss, read_file, run_command }
import ./helpers {
  answers, as_before, deed_script, play, printed_marks, refusals, text_of, with_machine,
  with_office,
}

test "running a script again gives the same numbers and enters nothing twice" with scenarios {
  elm = ["elm: begin", `elm: draft sales 4 See {#2}`, "elm: draft sales 1 Cellar", "elm: commit"]
  oak = ["oak: begin", `oak: draft sales 1 See {elm#2}`, "oak: commit"]
  with_office(() => {
    expect play(elm).exit_code == 0
    again = play(elm[..] + oak)

    expect again.exit_code == 0
    expect again.stdout.lines()[3..6] == [
      "elm: already committed 2 deeds",
      "  elm#1 is sales/1 (vol. 1, pp. 1-4)",
      "  elm#2 is sales/2 (vol. 1, p. 5)",
    ]
    expect run_command("register office").stdout
      .ends_with("No. 3, p. 6: See sales/2 (vol. 1, p. 5)\n")
  })
}

test "a commit that was mended is refused and mended in the same way again" with scenarios {
  script = [
    "book sales 10",
    "elm: begin",
    "oak: begin",
    `oak: draft sales 6 Oak Farm {{sic}}`,
    `elm: draft sales 4 Elm Street, beside {oak#1}`,
    "elm: savepoint cellar",
    "elm: draft sales 2 Cellar",
    "elm: revise #1 sales 9 Elm Street and its cellar",
    "elm: rollback cellar",
    `elm: draft sales 1 Way to {#2}`,
    "elm: commit",
    "oak: commit",
    "elm: commit",
    `elm: revise #3 sales 11 Way to {#1}`,
    "elm: commit",
    `elm: revise #3 sales 1 Way to {#1}`,
    "elm: commit",
    "book sales 20",
  ]

  with_machine(() => {
    expect run_command("init office") == CommandResult {}
    first = play(script)
    expect first.exit_code == 1
    expect first.stdout == text_of([
      "book sales has volumes of 10 pages",
      "elm: begun",
      "oak: begun",
      "oak: drafted oak#1",
      "elm: drafted elm#1",
      "elm: set savepoint cellar",
      "elm: drafted elm#2",
      "elm: revised elm#1",
      "elm: rolled back to cellar",
      "elm: drafted elm#3",
      "line 11 refused: elm#1 cites oak#1, which isn't committed yet",
      "oak: committed 1 deed",
      "  oak#1 is sales/1 (vol. 1, pp. 1-6)",
      "line 13 refused: elm#3 cites elm#2, which was rolled back",
      "elm: revised elm#3",
      "line 15 refused: elm#3 has 11 pages, and a volume has only 10",
      "elm: revised elm#3",
      "elm: committed 2 deeds",
      "  elm#1 is sales/2 (vol. 1, pp. 7-10)",
      "  elm#3 is sales/3 (vol. 2, p. 1)",
      "line 18 refused: sales already has volumes of 10 pages",
    ])

    again = play(script)
    expect again.exit_code == 1
    expect again.stdout == text_of([
      "book sales has volumes of 10 pages",
      "elm: begun",
      "oak: begun",
      "oak: drafted oak#1",
      "elm: drafted elm#1",
      "elm: set savepoint cellar",
      "elm: drafted elm#2",
      "elm: revised elm#1",
      "elm: rolled back to cellar",
      "elm: drafted elm#3",
      "line 11 refused: elm#1 cites oak#1, which isn't committed yet{as_before}",
      "oak: already committed 1 deed",
      "  oak#1 is sales/1 (vol. 1, pp. 1-6)",
      "line 13 refused: elm#3 cites elm#2, which was rolled back{as_before}",
      "elm: revised elm#3",
      "line 15 refused: elm#3 has 11 pages, and a volume has only 10{as_before}",
      "elm: revised elm#3",
      "elm: already committed 2 deeds",
      "  elm#1 is sales/2 (vol. 1, pp. 7-10)",
      "  elm#3 is sales/3 (vol. 2, p. 1)",
      "line 18 refused: sales already has volumes of 10 pages{as_before}",
    ])

    expect run_command("register office") == answers([
      "Book sales: 3 deeds, in volumes of 10 pages",
      "Volume 1",
      `  No. 1, pp. 1-6: Oak Farm {sic}`,
      "  No. 2, pp. 7-10: Elm Street, beside sales/1 (vol. 1, pp. 1-6)",
      "Volume 2",
      "  No. 3, p. 1: Way to sales/2 (vol. 1, pp. 7-10)",
    ])
  })
}

test "other deeds can't be committed under a name that's taken" with scenarios {
  first = `elm: draft sales 4 See {#2}`
  second = "elm: draft sales 1 Cellar"
  drafts = each(
    "",
    "{first}\n{second}\n{second}",
    "{first}\nelm: draft sales 2 Cellar",
    "{first}\nelm: draft loans 1 Cellar",
    "{first}\nelm: draft sales 1 Attic",
    "{first.replace("#2", "#1")}\n{second}",
  )

  with_office(() => {
    expect play(["book loans 10", "elm: begin", first, second, "elm: commit"]).exit_code == 0
    before = run_command("register office")
    again = play(["elm: begin", drafts, "elm: commit"])

    expect again.exit_code == 1
    expect again.stdout.ends_with(
      "refused: elm is already committed, with other deeds\nelm: abandoned\n"
    )
    expect run_command("register office") == before
  })
}

test "a commit is a repeat only with the same date, or the same lack of one" with scenarios {
  first = each("", "2026-03-02")
  second = each("", "2026-03-01", "2026-03-02", "2026-03-03")
  with_office(() => {
    expect play([deed_script("elm", "sales", first)]).exit_code == 0
    expect play([deed_script("elm", "sales", second)]).stdout.lines()[2]
      == if first == second {
        "elm: already committed 1 deed"
      } else {
        "line 3 refused: elm is already committed, with other deeds"
      }
  })
}

test "a commit with no deeds is a repeat whatever its date" with scenarios {
  with_office(() => {
    expect play(["elm: begin", "elm: commit 2026-03-02"]).exit_code == 0
    expect play(["elm: begin", "elm: commit {each("", "2027-01-04")}"])
      == answers(["elm: begun", "elm: already committed 0 deeds"])
  })
}

test "closing a year again changes nothing, even once its deeds are cancelled" with scenarios {
  with_office(() => {
    expect refusals([
      deed_script("oak", "sales", "2026-03-02"),
      "close sales 2026",
      "cancel sales/1 Void",
      deed_script("elm", "sales", "2027-01-04"),
    ]) == []

    before = read_file("office/journal")
    expect play(["close sales 2026"]) == answers(["sales is closed for 2026: 1 deed, No. 1"])
    expect read_file("office/journal") == before
  })
}

// The first mortgage is refused, since the sale that it cites comes later.
const mortgage_script = [
  "book loans 50",
  "loan: begin",
  `loan: draft loans 5 Mortgage on {sales/1}`,
  "loan: commit",
  "loan: rollback",
  "sale: begin",
  "sale: draft sales 10 Sale of Oak Farm",
  "sale: commit",
  "loan2: begin",
  `loan2: draft loans 5 Mortgage on {sales/1}`,
  "loan2: commit",
]

const one_mortgage = [
  "Book loans: 1 deed, in volumes of 50 pages",
  "Volume 1",
  "  No. 1, pp. 1-5: Mortgage on sales/1 (vol. 1, pp. 1-10)",
]

test "a commit that was refused is refused again, wherever the first run stopped" with scenarios {
  lines_run = each(4..=mortgage_script.size)
  with_office(() => {
    expect play(mortgage_script[..lines_run]).exit_code == 1
    again = play(mortgage_script)

    expect again.exit_code == 1
    expect again.stdout.lines()[3]
      == "line 4 refused: loan#1 cites sales/1, which doesn't exist{as_before}"
    expect again.stdout.ends_with("loan2#1 is loans/1 (vol. 1, pp. 1-5)\n")
    expect run_command("register office loans") == answers(one_mortgage)
  })
}

test "a cancellation that was refused never hits the deed that gets that number" with scenarios {
  cancel = ["cancel sales/1 Not signed"]
  elm = ["elm: begin", "elm: draft sales 4 Elm Street", "elm: commit"]
  script = if each(true, false) { cancel[..] + elm } else { copy cancel[..] }
  with_office(() => {
    expect play(script).exit_code == 1
    expect play(elm).exit_code == 0
    again = play(script)

    expect again.exit_code == 1
    expect again.stdout.lines()[0] == "line 1 refused: sales/1 doesn't exist{as_before}"
    expect run_command("register office").stdout.ends_with("pp. 1-4: Elm Street\n")
  })
}

test "a restoration that was refused never undoes a later cancellation" with scenarios {
  script = ["restore sales/1 Sound", "cancel sales/1 Void"]
  with_office(() => {
    expect refusals([deed_script("march", "sales", "2026-03-02")]) == []
    expect refusals(script) == ["sales/1 isn't cancelled"]
    expect refusals(script) == ["sales/1 isn't cancelled{as_before}"]
    expect printed_marks() == ["CANCELLED: Void"]
  })
}

test "a closing that was refused never closes the year that's begun since" with scenarios {
  script = "close sales 2026\n{deed_script("oak", "sales", "2026-03-02")}"
  with_office(() => {
    expect refusals([script]) == ["sales has no uncancelled deed of 2026"]
    expect refusals([script]) == ["sales has no uncancelled deed of 2026{as_before}"]
    expect refusals([deed_script("elm", "sales", "2026-03-03")]) == []
  })
}

test "a refusal that can't be saved isn't shown, and stops the script" with scenarios {
  with_office(() => {
    main_host().edit_disk(disk => disk.free_bytes = 0)
    run = play(["cancel sales/1 Not signed", "elm: begin"])

    expect run.exit_code == 3 and run.stdout == ""
    expect run.stderr.starts_with("deeds: the last change may not have been saved")
  })
}

test "a refusal stands whatever fails, and whoever else runs the script" with scenarios {
  clerks = each(1, 2)
  with_office(() => {
    _ = simulate(() => tasks.map_index(clerks, _ => play(mortgage_script)))
    power_loss()
    again = play(mortgage_script)

    expect again.exit_code == 1
    expect again.stdout.ends_with("loan2#1 is loans/1 (vol. 1, pp. 1-5)\n")
    expect run_command("register office loans") == answers(one_mortgage)
  })
}

test "a refused line is tried afresh if it's repeated, or the script changes above it"
    with scenarios {
  will = ["will: begin", "will: draft wills 1 A will", "will: commit"]
  (mended, exit_code) = each((will[..] + ["will: commit"], 1), (["book wills 5"][..] + will, 0))
  with_office(() => {
    expect play(will).exit_code == 1
    expect play(["book wills 5"]).exit_code == 0
    expect play(will).stdout.contains("no such book{as_before}")

    run = play(mended)
    expect run.exit_code == exit_code
    expect run.stdout.ends_with("will: committed 1 deed\n  will#1 is wills/1 (vol. 1, p. 1)\n")
  })
}

// README.md warns of this. Once the first mortgage is committed, its rollback is a mistake.
test "one more space tries a refused commit afresh, unless it's taken out" with scenarios {
  (resume_at, exit_code, deeds) = each((1, 2, "2 deeds"), (5, 0, "1 deed"))
  with_office(() => {
    expect play(mortgage_script).exit_code == 1
    expect play(["book loans  50"][..] + mortgage_script[resume_at..]).exit_code == exit_code
    expect run_command("register office loans").stdout.starts_with("Book loans: {deeds},")
  })
}
