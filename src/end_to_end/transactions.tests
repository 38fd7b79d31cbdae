// Opening books, and drafting and committing deeds.
import server/scenarios { CommandResult, read_file, run_command, write_file }
import ./helpers { answers, deed_script, play, printed_marks, refusals, with_office }

test "a book can be opened again, but not resized" with scenarios {
  with_office(() => {
    expect play(["book sales 20", "book sales 10"]) == CommandResult {
      ..answers([
        "line 1 refused: sales already has volumes of 10 pages",
        "book sales has volumes of 10 pages",
      ]),
      exit_code: 1,
    }
  })
}

test "numbers are given at commit, and go on in the next run" with scenarios {
  with_office(() => {
    expect play([
      "elm: begin",
      "oak: begin",
      "ash: begin",
      "elm: draft sales 5 Elm Street",
      "ash: draft sales 1 Ash Lane",
      "oak: draft sales 6 Oak Road",
      "oak: commit",
      "elm: commit",
    ])
      == answers([
        "elm: begun",
        "oak: begun",
        "ash: begun",
        "elm: drafted elm#1",
        "ash: drafted ash#1",
        "oak: drafted oak#1",
        "oak: committed 1 deed",
        "  oak#1 is sales/1 (vol. 1, pp. 1-6)",
        "elm: committed 1 deed",
        "  elm#1 is sales/2 (vol. 2, pp. 1-5)",
        "ash: abandoned",
      ])

    write_file("script", "yew: begin\r\nyew: draft sales 1 Yew Court\r\nyew: commit")
    expect run_command("run office script").stdout.ends_with("yew#1 is sales/3 (vol. 2, p. 6)\n")
  })
}

test "a refused commit says why, and can be mended" with scenarios {
  (draft, reason) = each(
    (`sales 1 {#1}`, "cites elm#1, which was rolled back"),
    (`sales 1 {oak#1}`, "cites oak#1, which isn't committed yet"),
    (`sales 1 {oak#2}`, "cites oak#2, which hasn't been drafted"),
    (`sales 1 {sales/1}`, "cites sales/1, which doesn't exist"),
    ("sales 11 Long", "has 11 pages, and a volume has only 10"),
    ("wills 1 A will", "is for wills, and there's no such book"),
  )

  with_office(() => {
    run = play([
      "oak: begin",
      "oak: draft sales 1 Oak Road",
      "elm: begin",
      "elm: savepoint a",
      "elm: draft sales 1 Dropped",
      "elm: rollback a",
      "elm: draft {draft}",
      "elm: commit",
      "elm: revise #2 sales 2 Mended",
      "elm: commit",
      "oak: rollback",
    ])

    expect run.exit_code == 1
    expect run.stdout.lines()[3..] == [
      "elm: set savepoint a",
      "elm: drafted elm#1",
      "elm: rolled back to a",
      "elm: drafted elm#2",
      "line 8 refused: elm#2 {reason}",
      "elm: revised elm#2",
      "elm: committed 1 deed",
      "  elm#2 is sales/1 (vol. 1, pp. 1-2)",
      "oak: rolled back",
    ]
  })
}

test "a mistake stops the script before it can commit" with scenarios {
  (line, message) = each(
    ("elm: draft sales x Elm", "expected a number of pages, from 1 up"),
    ("elm: begin", "this script has already begun a transaction named elm"),
    ("oak: commit", "no transaction named oak is open"),
    ("elm: revise #1 sales 1 Elm", "there's no draft elm#1 to revise"),
    ("elm: rollback a", "there's no savepoint named a"),
  )

  with_office(() => {
    expect play(["elm: begin", "", line, "elm: commit"]) == CommandResult {
      exit_code: 2,
      stdout: "elm: begun\n",
      stderr: "deeds: line 3: {message}\n",
    }
  })
}

test "transactions that are left open are abandoned, in the order of their names" with scenarios {
  with_office(() => {
    before = read_file("office/journal")
    script = "\u{feff}yew: begin\r\nash: begin\r\nyew: draft sales 3 Yew Court\r\n"
    expect run_command("run office", input: script) == answers([
      "yew: begun",
      "ash: begun",
      "yew: drafted yew#1",
      "ash: abandoned",
      "yew: abandoned",
    ])
    expect read_file("office/journal") == before
  })
}

test "a script can't use a transaction's name again after a rollback" with scenarios {
  with_office(() => {
    expect refusals([deed_script("oak", "sales", "")]) == []
    run = play(["fir: begin", "fir: rollback", "fir: begin", "cancel sales/1 Never reached"])
    expect run == CommandResult {
      exit_code: 2,
      stdout: "fir: begun\nfir: rolled back\n",
      stderr: "deeds: line 3: this script has already begun a transaction named fir\n",
    }

    expect printed_marks() == []
  })
}
