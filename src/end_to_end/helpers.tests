// The tests in this folder run the real main on a simulated machine, with a file for each subject.
// This is what they share.
import server/scenarios { CommandResult, run_command, write_file }
import ../main

pub const as_before = " (as in an earlier run; to try afresh, repeat it as the last line)"

// The machine starts with no office.
pub fn with_machine(scene: fn()) { scenarios.run(main.main, autostart: false, () => scene()) }

// The office starts with the book `sales`, whose volumes have ten pages.
pub fn with_office(scene: fn()) {
  with_machine(() => {
    expect run_command("init office") == CommandResult {}
    expect play(["book sales 10"]) == answers(["book sales has volumes of 10 pages"])
    scene()
  })
}

// The office starts with just these contents in its two files.
pub fn with_files(head: Str, journal: Str, scene: fn()) {
  with_office(() => {
    write_file("office/journal", journal)
    write_file("office/head", head)
    scene()
  })
}

pub fn text_of(lines: [Str]) -> Text { lines.map(line => "{line}\n").join("") }
pub fn play(lines: [Str]) -> CommandResult { run_command("run office", input: text_of(lines)) }
pub fn answers(lines: [Str]) -> CommandResult { CommandResult { stdout: text_of(lines) } }

// A script that enters one deed of one page.
pub fn deed_script(name: Str, book: Str, date: Str, wording: Str = "A deed") -> Text {
  "{name}: begin\n{name}: draft {book} 1 {wording}\n{name}: commit {date}"
}

// Runs the script, and returns the reason for each refusal.
pub fn refusals(lines: [Str]) -> List<Text> {
  run = play(lines)
  reasons =
    run.stdout.lines().filter_map(line => line.cut_text(" refused: ").1.map(why => copy why))
  expect run.exit_code == if reasons.is_empty() { 0 } else { 1 }
  reasons
}

// Returns the lines that the register has under its deeds, such as "CANCELLED: Void".
pub fn printed_marks() -> List<Text> {
  run = run_command("register office")
  expect run.exit_code == 0
  run.stdout.lines().filter_map(line => line.strip_prefix("    ").map(mark => copy mark))
}
