// Kills, power cuts and failing disks, and commands that run at once.
import tasks
import server/scenarios {
  becomes_true, check_all_or_nothing, check_concurrent, power_loss, read_file, run_command,
  start_command, write_file,
}
import ./helpers {
  as_before, deed_script, play, printed_marks, refusals, with_machine, with_office,
}

// Each of these is saved under its name, as a script that makes one change.
table Change | script: Str {
  book       | "book wills 5"
  elm        | "elm: begin\nelm: draft sales 3 See \{#2}\nelm: draft sales 7 Cellar\nelm: commit"
  oak        | "oak: begin\noak: draft sales 2 See \{sales/1}\noak: commit"
  february   | "feb: begin\nfeb: draft sales 1 A deed\nfeb: commit 2026-02-02"
  june       | "jun: begin\njun: draft sales 1 A deed\njun: commit 2026-06-01"
  july       | "jul: begin\njul: draft sales 1 A deed\njul: commit 2026-07-01"
  january    | "jan: begin\njan: draft sales 1 A deed\njan: commit 2027-01-04"
  close      | "close sales 2026"
  cancel     | "cancel sales/1 Not signed"
  restore    | "restore sales/1 Sound"
}

// How sales/1, the office's only deed, stands when a test begins.
type Sale = undated | of_march | of_march_cancelled

fn with_sale(sale: Sale, scene: fn()) {
  march = deed_script("march", "sales", "2026-03-02")
  script: Text = match sale {
    :undated => "yew: begin\nyew: draft sales 2 Yew Court\nyew: commit"
    :of_march => march
    :of_march_cancelled => "{march}\ncancel sales/1 Void"
  }

  with_office(() => {
    expect refusals([script]) == []
    for change in Change.all { write_file(change.name, change.script) }
    scene()
  })
}

// Runs a script, and then puts back the head from before it.
fn run_and_put_back_head(script: Str) {
  head = read_file("office/head") else panic("a head")
  _ = play([script])
  expect read_file("office/head") != head
  write_file("office/head", head)
}

test "whatever fails, a change is made whole or not at all" with scenarios {
  (sale, change) = each(
    (Sale.undated, Change.book),
    (Sale.undated, Change.elm),
    (Sale.undated, Change.cancel),
    (Sale.of_march, Change.close),
    (Sale.of_march_cancelled, Change.restore),
  )

  with_sale(sale, () => {
    check_all_or_nothing("run office {change.name}", reads: ["register office"])
  })
}

test "whatever fails, a new office can be finished" with scenarios {
  with_machine(() => {
    check_all_or_nothing("init office", reads: ["register office"])
  })
}

test "a number that anyone has seen survives whatever fails" with scenarios {
  with_sale(:undated, () => {
    told = simulate(() => run_command("run office elm")).stdout
    seen = run_command("register office")
    expect seen.exit_code == 0
    if told.contains("committed") { expect seen.stdout.contains("No. 3, pp. 1-7: Cellar") }

    // If the cut took elm's numbers back, oak would now get one of them.
    power_loss()
    expect run_command("run office oak").exit_code == 0
    power_loss()
    now = run_command("register office").stdout.lines()[1..].join("\n")
    expect now.starts_with(seen.stdout.lines()[1..].join("\n"))
    expect now.ends_with("See sales/1 (vol. 1, pp. 1-2)")
  })
}

test "whatever fails, marks that were shown stay, and a rerun enters none twice" with scenarios {
  script = ["restore sales/1 Sound", "cancel sales/1 Lost", "restore sales/1 Found"]
  marks: List<Text> = ["CANCELLED: Void", "RESTORED: Sound", "CANCELLED: Lost", "RESTORED: Found"]
  with_sale(:of_march_cancelled, () => {
    told = simulate(() => play(script)).stdout
    seen = printed_marks()
    expect seen.size > told.lines().size and seen == marks[..seen.size]

    power_loss()
    expect printed_marks() == seen
    expect refusals(script) == []
    expect printed_marks() == marks
  })
}

test "clerks who are cut off and start again enter each deed once" with scenarios {
  clerks = ["run office elm", "run office oak", "run office cancel"]
  with_sale(:undated, () => {
    first_tries = simulate(() => tasks.map_index(clerks.size, i => run_command(clerks[i])))
    for index, clerk in clerks {
      again = run_command(clerk)
      expect again.exit_code == 0
      for line in first_tries[index].stdout.lines() {
        if line.contains(" is ") { expect again.stdout.contains(line) }
      }
    }

    power_loss()
    printed = run_command("register office").stdout
    expect printed.starts_with("Book sales: 4 deeds") and printed.contains("CANCELLED")
  })
}

test "two commands at once act as if one ran after the other" with scenarios {
  (sale, first, second) = each(
    (Sale.undated, "run office elm", "run office elm"),
    (Sale.undated, "run office elm", "run office oak"),
    (Sale.undated, "run office elm", "run office cancel"),
    (Sale.undated, "run office elm", "register office"),
    (Sale.undated, "run office elm", "init office"),
    (Sale.undated, "register office", "run office elm"),
    (Sale.undated, "register office", "run office oak"),
    (Sale.undated, "register office", "run office cancel"),
    (Sale.undated, "register office", "register office"),
    (Sale.undated, "register office", "init office"),
    (Sale.of_march, "run office june", "run office july"),
    (Sale.of_march, "run office close", "run office june"),
    (Sale.of_march, "run office close", "run office january"),
    (Sale.of_march, "run office close", "run office close"),
    (Sale.of_march_cancelled, "run office restore", "run office restore"),
    (Sale.of_march_cancelled, "run office restore", "run office cancel"),
    (Sale.of_march_cancelled, "run office restore", "run office february"),
    (Sale.of_march_cancelled, "run office restore", "run office january"),
    (Sale.of_march_cancelled, "run office restore", "run office close"),
  )

  with_sale(sale, () => check_concurrent(first, second, reads: ["register office"]))
}

test "a clerk who is still drafting holds nobody up" with scenarios {
  with_sale(:undated, () => {
    slow = start_command("run office")
    slow.type_text("ash: begin\nash: draft sales 1 Ash Lane\n")
    expect becomes_true(1s, () => slow.stdout().ends_with("drafted ash#1\n"))
    expect run_command("run office oak").stdout.ends_with("oak#1 is sales/2 (vol. 1, pp. 3-4)\n")

    slow.type_text("ash: commit\n")
    slow.close_input()
    expect slow.wait_for_exit(1s) == 0
    expect slow.stdout().ends_with("ash#1 is sales/3 (vol. 1, p. 5)\n")
  })
}

// The head loses the entry that `script` makes. `probe` is then answered with the lines of `told`,
// which rest on that entry, and the register has `marks`.
data Loss { sale: Sale, script: Text, probe: Text, told: List<Text>, marks: List<Text> = [] }

const losses: List<Loss> = [
  Loss {
    sale: :undated,
    script: Change.book.script,
    probe: "book wills 6",
    told: ["line 1 refused: wills already has volumes of 5 pages"],
  },
  Loss {
    sale: :undated,
    script: Change.elm.script,
    probe: Change.oak.script,
    told: [
      "oak: begun",
      "oak: drafted oak#1",
      "oak: committed 1 deed",
      "  oak#1 is sales/4 (vol. 2, pp. 8-9)",
    ],
  },
  Loss {
    sale: :undated,
    script: Change.cancel.script,
    probe: "cancel sales/1 Lost",
    told: ["line 1 refused: sales/1 is already cancelled, for another reason"],
    marks: ["CANCELLED: Not signed"],
  },
  Loss {
    sale: :undated,
    script: "cancel sales/2 Lost",
    probe: "cancel sales/2 Lost",
    told: ["line 1 refused: sales/2 doesn't exist{as_before}"],
  },
  Loss {
    sale: :of_march,
    script: Change.close.script,
    probe: Change.june.script,
    told: [
      "jun: begun",
      "jun: drafted jun#1",
      "line 3 refused: sales is closed for 2026",
      "jun: abandoned",
    ],
  },
  Loss {
    sale: :of_march_cancelled,
    script: Change.restore.script,
    probe: "restore sales/1 Found",
    told: ["line 1 refused: sales/1 isn't cancelled"],
    marks: ["CANCELLED: Void", "RESTORED: Sound"],
  },
]

test "whatever fails, an entry of any kind that the head has lost still counts" with scenarios {
  loss = each(losses)
  with_sale(loss.sale, () => {
    run_and_put_back_head(loss.script)
    first = simulate(() => play([loss.probe]))
    if first.exit_code is 0 | 1 { expect first.stdout == "{loss.told.join("\n")}\n" }

    // Either command may be the first to open what's left.
    power_loss()
    if each(true, false) { expect printed_marks() == loss.marks }
    again = play([loss.probe]).stdout.replace("already committed", "committed")
    for line in loss.told { expect again.contains(line) }
  })
}

test "a date's refusal that the head has lost stands once the year is closed" with scenarios {
  january = Change.january.script
  with_sale(:of_march, () => {
    run_and_put_back_head(january)
    expect refusals(["close sales 2026"]) == []
    expect refusals([january]) == ["sales must be closed for 2026 first{as_before}"]
  })
}

test "two commands at once both keep a deed that the head has lost" with scenarios {
  second = each("run office cancel", "register office", "init office")
  with_sale(:undated, () => {
    run_and_put_back_head(Change.elm.script)
    check_concurrent("run office oak", second, reads: ["register office"])
    expect run_command("register office").stdout.contains("No. 3, pp. 1-7: Cellar")
  })
}
