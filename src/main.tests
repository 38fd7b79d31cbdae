// These tests run the real main on a simulated machine.
import tasks
import server/scenarios {
  CommandResult, becomes_true, check_all_or_nothing, check_concurrent, power_loss, read_file,
  run_command, start_command, write_file,
}
import ./end_to_end/helpers {
  answers, as_before, deed_script, play, printed_marks, refusals, with_machine, with_office,
}

test "an office's folder can be named in any way" with scenarios {
  folder = each("office/", "./office", "office/.", "office/./", "office/../office")
  with_office(() => {
    expect run_command("init {folder}") == CommandResult {}
    expect run_command("run {folder}", input: "book wills 5\n").exit_code == 0
    expect run_command("register {folder} wills")
      == answers(["Book wills: 0 deeds, in volumes of 5 pages"])
  })
}

test "trouble with a file exits with 3" with scenarios {
  with_office(() => {
    expect run_command("run typo") == CommandResult {
      exit_code: 3,
      stderr: "deeds: there's no office there; `deeds init` makes one\n",
    }

    expect run_command("run office typo")
      == CommandResult { exit_code: 3, stderr: "deeds: \"typo\": no such file or folder\n" }

    write_file("office/journal", "")
    expect play([]) == CommandResult {
      exit_code: 3,
      stderr: "deeds: the office is damaged: the journal has lost its end\n",
    }
  })
}

// Each of these is saved as a script that makes one change. The office already has sales/1.
table Change | script: Str {
  book       | "book wills 5"
  elm        | "elm: begin\nelm: draft sales 3 See \{#2}\nelm: draft sales 7 Cellar\nelm: commit"
  oak        | "oak: begin\noak: draft sales 2 See \{sales/1}\noak: commit"
  cancel     | "cancel sales/1 Not signed"
}

fn with_scripts(scene: fn()) {
  with_office(() => {
    expect play(["yew: begin", "yew: draft sales 2 Yew Court", "yew: commit"]).exit_code == 0
    for change in Change.all { write_file(change.name, change.script) }
    scene()
  })
}

test "whatever fails, a change is made whole or not at all" with scenarios {
  change = each(Change.book, Change.elm, Change.cancel)
  with_scripts(() => check_all_or_nothing("run office {change.name}", reads: ["register office"]))
}

test "whatever fails, a new office can be finished" with scenarios {
  with_machine(() => {
    check_all_or_nothing("init office", reads: ["register office"])
  })
}

test "two commands at once act as if one ran after the other" with scenarios {
  first = each("run office elm", "register office")
  second =
    each("run office elm", "run office oak", "run office cancel", "register office", "init office")
  with_scripts(() => check_concurrent(first, second, reads: ["register office"]))
}

test "a clerk who is still drafting holds nobody up" with scenarios {
  with_scripts(() => {
    slow = start_command("run office")
    slow.type_text("ash: begin\nash: draft sales 1 Ash Lane\n")
    expect becomes_true(1s, () => slow.stdout().ends_with("drafted ash#1\n"))
    expect run_command("run office oak").stdout.ends_with("oak#1 is sales/2 (vol. 1, pp. 3-4)\n")

    slow.type_text("ash: commit\n")
    slow.close_input()
    expect slow.wait_for_exit(1s) == 0
    expect slow.stdout().ends_with("ash#1 is sales/3 (vol. 1, p. 5)\n")
  })
}

test "a number that anyone has seen survives whatever fails" with scenarios {
  with_scripts(() => {
    told = simulate(() => run_command("run office elm")).stdout
    seen = run_command("register office")
    expect seen.exit_code == 0
    if told.contains("committed") { expect seen.stdout.contains("No. 3, pp. 1-7: Cellar") }

    // If the cut took elm's numbers back, oak would now get one of them.
    power_loss()
    expect run_command("run office oak").exit_code == 0
    power_loss()
    now = run_command("register office").stdout.lines()[1..].join("\n")
    expect now.starts_with(seen.stdout.lines()[1..].join("\n"))
    expect now.ends_with("See sales/1 (vol. 1, pp. 1-2)")
  })
}

// Runs a script, and then puts back the head from before it.
fn run_and_restore_head(script: Str) {
  head = read_file("office/head") else panic("a head")
  _ = play([script])
  expect read_file("office/head") != head
  write_file("office/head", head)
}

test "whatever fails, an entry of any kind that the head has lost still counts" with scenarios {
  (script, probe, answer) = each(
    (Change.book.script, "book wills 6", "wills already has volumes of 5 pages"),
    (Change.elm.script, Change.oak.script, "oak#1 is sales/4"),
    (Change.cancel.script, "cancel sales/1 Lost", "already cancelled, for another reason"),
    ("cancel sales/2 Lost", "cancel sales/2 Lost", as_before),
  )

  with_scripts(() => {
    run_and_restore_head(script)
    first = simulate(() => play([probe]))
    if first.exit_code is 0 | 1 { expect first.stdout.contains(answer) }

    power_loss()
    expect play([probe]).stdout.contains(answer)
  })
}

test "two commands at once both keep a deed that the head has lost" with scenarios {
  second = each("run office cancel", "register office", "init office")
  with_scripts(() => {
    run_and_restore_head(Change.elm.script)
    check_concurrent("run office oak", second, reads: ["register office"])
    expect run_command("register office").stdout.contains("No. 3, pp. 1-7: Cellar")
  })
}

test "clerks who are cut off and start again enter each deed once" with scenarios {
  clerks = ["run office elm", "run office oak", "run office cancel"]
  with_scripts(() => {
    first_tries = simulate(() => tasks.map_index(clerks.size, i => run_command(clerks[i])))
    for index, clerk in clerks {
      again = run_command(clerk)
      expect again.exit_code == 0
      for line in first_tries[index].stdout.lines() {
        if line.contains(" is ") { expect again.stdout.contains(line) }
      }
    }

    power_loss()
    printed = run_command("register office").stdout
    expect printed.starts_with("Book sales: 4 deeds") and printed.contains("CANCELLED")
  })
}

// The scripts `june`, `july` and `january` each enter a deed, and `close` closes 2026. The office
// already has sales/1, of March 2026.
fn with_open_year(scene: fn()) {
  with_office(() => {
    expect refusals([deed_script("march", "sales", "2026-03-02")]) == []
    for (name, date) in [
      ("june", "2026-06-01"),
      ("july", "2026-07-01"),
      ("january", "2027-01-04"),
    ] {
      write_file(name, deed_script(name, "sales", date))
    }

    write_file("close", "close sales 2026")
    scene()
  })
}

test "whatever fails, a closing is made whole or not at all" with scenarios {
  with_open_year(() => check_all_or_nothing("run office close", reads: ["register office"]))
}

test "dated commits and closings at once act as if one ran after the other" with scenarios {
  (first, second) =
    each(("june", "july"), ("close", "june"), ("close", "january"), ("close", "close"))
  with_open_year(() => {
    check_concurrent("run office {first}", "run office {second}", reads: ["register office"])
  })
}

test "whatever fails, a closing that the head has lost still counts" with scenarios {
  refusal = "line 3 refused: sales is closed for 2026"
  with_open_year(() => {
    run_and_restore_head("close sales 2026")
    first = simulate(() => run_command("run office june"))
    if first.exit_code is 0 | 1 { expect first.stdout.contains(refusal) }

    power_loss()
    expect run_command("run office june").stdout.contains(refusal)
  })
}

test "a date's refusal that the head has lost stands once the year is closed" with scenarios {
  january = deed_script("january", "sales", "2027-01-04")
  with_open_year(() => {
    run_and_restore_head(january)
    expect refusals(["close sales 2026"]) == []
    expect refusals([january]) == ["sales must be closed for 2026 first{as_before}"]
  })
}

// Like `with_open_year`, but sales/1 is cancelled. The script `restore` restores it, `cancel`
// cancels it for a new reason, and `february` enters a deed of an earlier date.
fn with_cancelled_deed(scene: fn()) {
  with_open_year(() => {
    expect refusals(["cancel sales/1 Void"]) == []
    write_file("restore", "restore sales/1 Sound")
    write_file("cancel", "cancel sales/1 Lost")
    write_file("february", deed_script("february", "sales", "2026-02-02"))
    scene()
  })
}

test "whatever fails, a restoration is made whole or not at all" with scenarios {
  with_cancelled_deed(() => check_all_or_nothing("run office restore", reads: ["register office"]))
}

test "a restoration and another change at once act as if one ran after the other" with scenarios {
  other = each("restore", "cancel", "february", "january", "close")
  with_cancelled_deed(() => {
    check_concurrent("run office restore", "run office {other}", reads: ["register office"])
  })
}

test "whatever fails, a restoration that the head has lost still counts" with scenarios {
  with_cancelled_deed(() => {
    run_and_restore_head("restore sales/1 Sound")
    first = simulate(() => play(["restore sales/1 Found"]))
    if first.exit_code is 0 | 1 {
      expect first.stdout == "line 1 refused: sales/1 isn't cancelled\n"
    }

    power_loss()
    expect printed_marks() == ["CANCELLED: Void", "RESTORED: Sound"]
  })
}

test "whatever fails, marks that were shown stay, and a rerun enters none twice" with scenarios {
  script = ["restore sales/1 Sound", "cancel sales/1 Lost", "restore sales/1 Found"]
  marks: List<Text> = ["CANCELLED: Void", "RESTORED: Sound", "CANCELLED: Lost", "RESTORED: Found"]
  with_cancelled_deed(() => {
    told = simulate(() => play(script)).stdout
    seen = printed_marks()
    expect seen.size > told.lines().size and seen == marks[..seen.size]

    power_loss()
    expect printed_marks() == seen
    expect refusals(script) == []
    expect printed_marks() == marks
  })
}
