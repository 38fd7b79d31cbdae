// These tests run the real main on a simulated machine.
import tasks
import server/scenarios {
  CommandResult, becomes_true, check_all_or_nothing, check_concurrent, main_host, power_loss,
  read_file, run_command, start_command, write_file,
}
import ./end_to_end/helpers {
  answers, as_before, deed_script, play, printed_marks, refusals, with_machine, with_office,
}

test "an office's folder can be named in any way" with scenarios {
  folder = each("office/", "./office", "office/.", "office/./", "office/../office")
  with_office(() => {
    expect run_command("init {folder}") == CommandResult {}
    expect run_command("run {folder}", input: "book wills 5\n").exit_code == 0
    expect run_command("register {folder} wills")
      == answers(["Book wills: 0 deeds, in volumes of 5 pages"])
  })
}

test "trouble with a file exits with 3" with scenarios {
  with_office(() => {
    expect run_command("run typo") == CommandResult {
      exit_code: 3,
      stderr: "deeds: there's no office there; `deeds init` makes one\n",
    }

    expect run_command("run office typo")
      == CommandResult { exit_code: 3, stderr: "deeds: \"typo\": no such file or folder\n" }

    write_file("office/journal", "")
    expect play([]) == CommandResult {
      exit_code: 3,
      stderr: "deeds: the office is damaged: the journal has lost its end\n",
    }
  })
}

test "running a script again gives the same numbers and enters nothing twice" with scenarios {
  elm = ["elm: begin", `elm: draft sales 4 See {#2}`, "elm: draft sales 1 Cellar", "elm: commit"]
  oak = ["oak: begin", `oak: draft sales 1 See {elm#2}`, "oak: commit"]
  with_office(() => {
    expect play(elm).exit_code == 0
    again = play(elm[..] + oak)

    expect again.exit_code == 0
    expect again.stdout.lines()[3..6] == [
      "elm: already committed 2 deeds",
      "  elm#1 is sales/1 (vol. 1, pp. 1-4)",
      "  elm#2 is sales/2 (vol. 1, p. 5)",
    ]
    expect run_command("register office").stdout
      .ends_with("No. 3, p. 6: See sales/2 (vol. 1, p. 5)\n")
  })
}

// The first mortgage is refused, since the sale that it cites comes later.
const mortgage_script = [
  "book loans 50",
  "loan: begin",
  `loan: draft loans 5 Mortgage on {sales/1}`,
  "loan: commit",
  "loan: rollback",
  "sale: begin",
  "sale: draft sales 10 Sale of Oak Farm",
  "sale: commit",
  "loan2: begin",
  `loan2: draft loans 5 Mortgage on {sales/1}`,
  "loan2: commit",
]

const one_mortgage = [
  "Book loans: 1 deed, in volumes of 50 pages",
  "Volume 1",
  "  No. 1, pp. 1-5: Mortgage on sales/1 (vol. 1, pp. 1-10)",
]

test "a commit that was refused is refused again, wherever the first run stopped" with scenarios {
  lines_run = each(4..=mortgage_script.size)
  with_office(() => {
    expect play(mortgage_script[..lines_run]).exit_code == 1
    again = play(mortgage_script)

    expect again.exit_code == 1
    expect again.stdout.lines()[3]
      == "line 4 refused: loan#1 cites sales/1, which doesn't exist{as_before}"
    expect again.stdout.ends_with("loan2#1 is loans/1 (vol. 1, pp. 1-5)\n")
    expect run_command("register office loans") == answers(one_mortgage)
  })
}

test "a refusal that can't be saved isn't shown, and stops the script" with scenarios {
  with_office(() => {
    main_host().edit_disk(disk => disk.free_bytes = 0)
    run = play(["cancel sales/1 Not signed", "elm: begin"])

    expect run.exit_code == 3 and run.stdout == ""
    expect run.stderr.starts_with("deeds: the last change may not have been saved")
  })
}

test "a cancellation that was refused never hits the deed that gets that number" with scenarios {
  cancel = ["cancel sales/1 Not signed"]
  elm = ["elm: begin", "elm: draft sales 4 Elm Street", "elm: commit"]
  script = if each(true, false) { cancel[..] + elm } else { copy cancel[..] }
  with_office(() => {
    expect play(script).exit_code == 1
    expect play(elm).exit_code == 0
    again = play(script)

    expect again.exit_code == 1
    expect again.stdout.lines()[0] == "line 1 refused: sales/1 doesn't exist{as_before}"
    expect run_command("register office").stdout.ends_with("pp. 1-4: Elm Street\n")
  })
}

test "a refused line is tried afresh if it's repeated, or the script changes above it"
    with scenarios {
  will = ["will: begin", "will: draft wills 1 A will", "will: commit"]
  (mended, exit_code) = each((will[..] + ["will: commit"], 1), (["book wills 5"][..] + will, 0))
  with_office(() => {
    expect play(will).exit_code == 1
    expect play(["book wills 5"]).exit_code == 0
    expect play(will).stdout.contains("no such book{as_before}")

    run = play(mended)
    expect run.exit_code == exit_code
    expect run.stdout.ends_with("will: committed 1 deed\n  will#1 is wills/1 (vol. 1, p. 1)\n")
  })
}

// README.md warns of this. Once the first mortgage is committed, its rollback is a mistake.
test "one more space tries a refused commit afresh, unless it's taken out" with scenarios {
  (resume_at, exit_code, deeds) = each((1, 2, "2 deeds"), (5, 0, "1 deed"))
  with_office(() => {
    expect play(mortgage_script).exit_code == 1
    expect play(["book loans  50"][..] + mortgage_script[resume_at..]).exit_code == exit_code
    expect run_command("register office loans").stdout.starts_with("Book loans: {deeds},")
  })
}

test "other deeds can't be committed under a name that's taken" with scenarios {
  first = `elm: draft sales 4 See {#2}`
  second = "elm: draft sales 1 Cellar"
  drafts = each(
    "",
    "{first}\n{second}\n{second}",
    "{first}\nelm: draft sales 2 Cellar",
    "{first}\nelm: draft loans 1 Cellar",
    "{first}\nelm: draft sales 1 Attic",
    "{first.replace("#2", "#1")}\n{second}",
  )

  with_office(() => {
    expect play(["book loans 10", "elm: begin", first, second, "elm: commit"]).exit_code == 0
    before = run_command("register office")
    again = play(["elm: begin", drafts, "elm: commit"])

    expect again.exit_code == 1
    expect again.stdout.ends_with(
      "refused: elm is already committed, with other deeds\nelm: abandoned\n"
    )
    expect run_command("register office") == before
  })
}

// Each of these is saved as a script that makes one change. The office already has sales/1.
table Change | script: Str {
  book       | "book wills 5"
  elm        | "elm: begin\nelm: draft sales 3 See \{#2}\nelm: draft sales 7 Cellar\nelm: commit"
  oak        | "oak: begin\noak: draft sales 2 See \{sales/1}\noak: commit"
  cancel     | "cancel sales/1 Not signed"
}

fn with_scripts(scene: fn()) {
  with_office(() => {
    expect play(["yew: begin", "yew: draft sales 2 Yew Court", "yew: commit"]).exit_code == 0
    for change in Change.all { write_file(change.name, change.script) }
    scene()
  })
}

test "whatever fails, a change is made whole or not at all" with scenarios {
  change = each(Change.book, Change.elm, Change.cancel)
  with_scripts(() => check_all_or_nothing("run office {change.name}", reads: ["register office"]))
}

test "whatever fails, a new office can be finished" with scenarios {
  with_machine(() => {
    check_all_or_nothing("init office", reads: ["register office"])
  })
}

test "two commands at once act as if one ran after the other" with scenarios {
  first = each("run office elm", "register office")
  second =
    each("run office elm", "run office oak", "run office cancel", "register office", "init office")
  with_scripts(() => check_concurrent(first, second, reads: ["register office"]))
}

test "a clerk who is still drafting holds nobody up" with scenarios {
  with_scripts(() => {
    slow = start_command("run office")
    slow.type_text("ash: begin\nash: draft sales 1 Ash Lane\n")
    expect becomes_true(1s, () => slow.stdout().ends_with("drafted ash#1\n"))
    expect run_command("run office oak").stdout.ends_with("oak#1 is sales/2 (vol. 1, pp. 3-4)\n")

    slow.type_text("ash: commit\n")
    slow.close_input()
    expect slow.wait_for_exit(1s) == 0
    expect slow.stdout().ends_with("ash#1 is sales/3 (vol. 1, p. 5)\n")
  })
}

test "a number that anyone has seen survives whatever fails" with scenarios {
  with_scripts(() => {
    told = simulate(() => run_command("run office elm")).stdout
    seen = run_command("register office")
    expect seen.exit_code == 0
    if told.contains("committed") { expect seen.stdout.contains("No. 3, pp. 1-7: Cellar") }

    // If the cut took elm's numbers back, oak would now get one of them.
    power_loss()
    expect run_command("run office oak").exit_code == 0
    power_loss()
    now = run_command("register office").stdout.lines()[1..].join("\n")
    expect now.starts_with(seen.stdout.lines()[1..].join("\n"))
    expect now.ends_with("See sales/1 (vol. 1, pp. 1-2)")
  })
}

// Runs a script, and then puts back the head from before it.
fn run_and_restore_head(script: Str) {
  head = read_file("office/head") else panic("a head")
  _ = play([script])
  expect read_file("office/head") != head
  write_file("office/head", head)
}

test "whatever fails, an entry of any kind that the head has lost still counts" with scenarios {
  (script, probe, answer) = each(
    (Change.book.script, "book wills 6", "wills already has volumes of 5 pages"),
    (Change.elm.script, Change.oak.script, "oak#1 is sales/4"),
    (Change.cancel.script, "cancel sales/1 Lost", "already cancelled, for another reason"),
    ("cancel sales/2 Lost", "cancel sales/2 Lost", as_before),
  )

  with_scripts(() => {
    run_and_restore_head(script)
    first = simulate(() => play([probe]))
    if first.exit_code is 0 | 1 { expect first.stdout.contains(answer) }

    power_loss()
    expect play([probe]).stdout.contains(answer)
  })
}

test "two commands at once both keep a deed that the head has lost" with scenarios {
  second = each("run office cancel", "register office", "init office")
  with_scripts(() => {
    run_and_restore_head(Change.elm.script)
    check_concurrent("run office oak", second, reads: ["register office"])
    expect run_command("register office").stdout.contains("No. 3, pp. 1-7: Cellar")
  })
}

test "clerks who are cut off and start again enter each deed once" with scenarios {
  clerks = ["run office elm", "run office oak", "run office cancel"]
  with_scripts(() => {
    first_tries = simulate(() => tasks.map_index(clerks.size, i => run_command(clerks[i])))
    for index, clerk in clerks {
      again = run_command(clerk)
      expect again.exit_code == 0
      for line in first_tries[index].stdout.lines() {
        if line.contains(" is ") { expect again.stdout.contains(line) }
      }
    }

    power_loss()
    printed = run_command("register office").stdout
    expect printed.starts_with("Book sales: 4 deeds") and printed.contains("CANCELLED")
  })
}

test "a refusal stands whatever fails, and whoever else runs the script" with scenarios {
  clerks = each(1, 2)
  with_office(() => {
    _ = simulate(() => tasks.map_index(clerks, _ => play(mortgage_script)))
    power_loss()
    again = play(mortgage_script)

    expect again.exit_code == 1
    expect again.stdout.ends_with("loan2#1 is loans/1 (vol. 1, pp. 1-5)\n")
    expect run_command("register office loans") == answers(one_mortgage)
  })
}

test "a commit is a repeat only with the same date, or the same lack of one" with scenarios {
  first = each("", "2026-03-02")
  second = each("", "2026-03-01", "2026-03-02", "2026-03-03")
  with_office(() => {
    expect play([deed_script("elm", "sales", first)]).exit_code == 0
    expect play([deed_script("elm", "sales", second)]).stdout.lines()[2]
      == if first == second {
        "elm: already committed 1 deed"
      } else {
        "line 3 refused: elm is already committed, with other deeds"
      }
  })
}

test "a commit with no deeds is a repeat whatever its date" with scenarios {
  with_office(() => {
    expect play(["elm: begin", "elm: commit 2026-03-02"]).exit_code == 0
    expect play(["elm: begin", "elm: commit {each("", "2027-01-04")}"])
      == answers(["elm: begun", "elm: already committed 0 deeds"])
  })
}

test "closing a year again changes nothing, even once its deeds are cancelled" with scenarios {
  with_office(() => {
    expect refusals([
      deed_script("oak", "sales", "2026-03-02"),
      "close sales 2026",
      "cancel sales/1 Void",
      deed_script("elm", "sales", "2027-01-04"),
    ]) == []

    before = read_file("office/journal")
    expect play(["close sales 2026"]) == answers(["sales is closed for 2026: 1 deed, No. 1"])
    expect read_file("office/journal") == before
  })
}

test "a closing that was refused never closes the year that's begun since" with scenarios {
  script = "close sales 2026\n{deed_script("oak", "sales", "2026-03-02")}"
  with_office(() => {
    expect refusals([script]) == ["sales has no uncancelled deed of 2026"]
    expect refusals([script]) == ["sales has no uncancelled deed of 2026{as_before}"]
    expect refusals([deed_script("elm", "sales", "2026-03-03")]) == []
  })
}

// The scripts `june`, `july` and `january` each enter a deed, and `close` closes 2026. The office
// already has sales/1, of March 2026.
fn with_open_year(scene: fn()) {
  with_office(() => {
    expect refusals([deed_script("march", "sales", "2026-03-02")]) == []
    for (name, date) in [
      ("june", "2026-06-01"),
      ("july", "2026-07-01"),
      ("january", "2027-01-04"),
    ] {
      write_file(name, deed_script(name, "sales", date))
    }

    write_file("close", "close sales 2026")
    scene()
  })
}

test "whatever fails, a closing is made whole or not at all" with scenarios {
  with_open_year(() => check_all_or_nothing("run office close", reads: ["register office"]))
}

test "dated commits and closings at once act as if one ran after the other" with scenarios {
  (first, second) =
    each(("june", "july"), ("close", "june"), ("close", "january"), ("close", "close"))
  with_open_year(() => {
    check_concurrent("run office {first}", "run office {second}", reads: ["register office"])
  })
}

test "whatever fails, a closing that the head has lost still counts" with scenarios {
  refusal = "line 3 refused: sales is closed for 2026"
  with_open_year(() => {
    run_and_restore_head("close sales 2026")
    first = simulate(() => run_command("run office june"))
    if first.exit_code is 0 | 1 { expect first.stdout.contains(refusal) }

    power_loss()
    expect run_command("run office june").stdout.contains(refusal)
  })
}

test "a date's refusal that the head has lost stands once the year is closed" with scenarios {
  january = deed_script("january", "sales", "2027-01-04")
  with_open_year(() => {
    run_and_restore_head(january)
    expect refusals(["close sales 2026"]) == []
    expect refusals([january]) == ["sales must be closed for 2026 first{as_before}"]
  })
}

// Like `with_open_year`, but sales/1 is cancelled. The script `restore` restores it, `cancel`
// cancels it for a new reason, and `february` enters a deed of an earlier date.
fn with_cancelled_deed(scene: fn()) {
  with_open_year(() => {
    expect refusals(["cancel sales/1 Void"]) == []
    write_file("restore", "restore sales/1 Sound")
    write_file("cancel", "cancel sales/1 Lost")
    write_file("february", deed_script("february", "sales", "2026-02-02"))
    scene()
  })
}

test "whatever fails, a restoration is made whole or not at all" with scenarios {
  with_cancelled_deed(() => check_all_or_nothing("run office restore", reads: ["register office"]))
}

test "a restoration and another change at once act as if one ran after the other" with scenarios {
  other = each("restore", "cancel", "february", "january", "close")
  with_cancelled_deed(() => {
    check_concurrent("run office restore", "run office {other}", reads: ["register office"])
  })
}

test "whatever fails, a restoration that the head has lost still counts" with scenarios {
  with_cancelled_deed(() => {
    run_and_restore_head("restore sales/1 Sound")
    first = simulate(() => play(["restore sales/1 Found"]))
    if first.exit_code is 0 | 1 {
      expect first.stdout == "line 1 refused: sales/1 isn't cancelled\n"
    }

    power_loss()
    expect printed_marks() == ["CANCELLED: Void", "RESTORED: Sound"]
  })
}

test "whatever fails, marks that were shown stay, and a rerun enters none twice" with scenarios {
  script = ["restore sales/1 Sound", "cancel sales/1 Lost", "restore sales/1 Found"]
  marks: List<Text> = ["CANCELLED: Void", "RESTORED: Sound", "CANCELLED: Lost", "RESTORED: Found"]
  with_cancelled_deed(() => {
    told = simulate(() => play(script)).stdout
    seen = printed_marks()
    expect seen.size > told.lines().size and seen == marks[..seen.size]

    power_loss()
    expect printed_marks() == seen
    expect refusals(script) == []
    expect printed_marks() == marks
  })
}

test "a restoration that was refused never undoes a later cancellation" with scenarios {
  script = ["restore sales/1 Sound", "cancel sales/1 Void"]
  with_open_year(() => {
    expect refusals(script) == ["sales/1 isn't cancelled"]
    expect refusals(script) == ["sales/1 isn't cancelled{as_before}"]
    expect printed_marks() == ["CANCELLED: Void"]
  })
}
