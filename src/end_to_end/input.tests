// How a script's lines arrive: their endings, input that's cut off, and a file that's saved over.
import sim
import server/scenarios { CommandResult, main_host, read_file, run_command, write_file }
import ./helpers { answers, deed_script, text_of, with_files, with_machine, with_office }
import ./journals { empty_head, stray_cr_head, stray_cr_journal }

fn no_ending(line_number: Int) -> Text {
  "deeds: line {line_number}: the statement has no line ending, so it may have been cut off\n"
}

test "a last statement needs a line ending on standard input, but not in a file" with scenarios {
  command = each("run office", "run office -")
  with_files(empty_head, "", () => {
    expect run_command(command, input: "book loans 50\nbook sales 10") == CommandResult {
      exit_code: 2,
      stdout: "book loans has volumes of 50 pages\n",
      stderr: no_ending(2),
    }

    write_file("sales.txt", "book sales 100")
    expect run_command("run office sales.txt") == answers(["book sales has volumes of 100 pages"])
    expect run_command(command, input: "book wills 20\n# done")
      == answers(["book wills has volumes of 20 pages"])
  })
}

const every_kind_of_line = [
  "book sales 100",
  " # Für Öz",
  "Öz: begin",
  " \t",
  "Öz: draft sales 12 Café",
  "Öz: savepoint ab",
  "Öz: revise #1 sales 3 Inn",
  "Öz: rollback ab",
  "Öz: commit",
  "",
  "cancel sales/12 Lost",
  "cancel sales/1 Not signed",
]

test "wherever standard input is cut off, only its whole lines count" with scenarios {
  (mark, ending) = each(("", "\n"), ("\u{feff}", "\r\n"))
  script = every_kind_of_line.map(line => "{line}{ending}").join("")
  given = script.bytes[..each(0..=script.size)]
  whole = given[..given.find_last('\n').map(at => at + 1) else 0]
  rest = given[whole.size..].trim()

  with_machine(() => {
    for folder in ["cut", "whole"] { expect run_command("init {folder}") == CommandResult {} }
    run = run_command("run cut", input: concat([mark, given]))
    plain = run_command("run whole", input: whole)
    for file in ["journal", "head"] { expect read_file("cut/{file}") == read_file("whole/{file}") }

    expect plain.exit_code is 0 | 1
    if rest.is_empty() or rest.starts_with("#") {
      expect run == plain
    } else {
      expect run == CommandResult {
        exit_code: 2,
        stdout: plain.stdout.trim_suffix("Öz: abandoned\n"),
        stderr: no_ending(whole.count(byte => byte == '\n') + 1),
      }
    }
  })
}

fn stray_cr(line_number: Int) -> Text {
  "deeds: line {line_number}: it has text on both sides of a CR; end each line with LF or CR LF\n"
}

test "a line with text on both sides of a CR is a mistake, even a comment" with scenarios {
  with_files(stray_cr_head, text_of(stray_cr_journal), () => {
    write_file("monday", "book wills 20\ncancel sales/1 Withdrawn\rcancel sales/2 Withdrawn\r")
    expect run_command("run office monday") == CommandResult {
      exit_code: 2,
      stdout: "book wills has volumes of 20 pages\n",
      stderr: stray_cr(2),
    }

    write_file("tuesday", "# Tuesday\rcancel sales/1 Withdrawn\r")
    expect run_command("run office tuesday") == CommandResult { exit_code: 2, stderr: stray_cr(1) }

    write_file("friday", "# Friday\r\nbook loans 50\r\n\r\ncancel sales/2 Withdrawn\r")
    expect run_command("run office friday")
      == answers(["book loans has volumes of 50 pages", "sales/2 is cancelled"])

    expect run_command("register office sales") == answers([
      "Book sales: 2 deeds, in volumes of 100 pages",
      "Volume 1",
      "  No. 1, p. 1: Sale of\u{fffd}Oak",
      "  No. 2, p. 2: Sale of Elm",
      "    CANCELLED: Withdrawn",
    ])
  })
}

type Row = statement | comment | blank | nothing
type Rows = List<Row> where it.size <= 3

fn Row.words(self, name: Str) -> Text {
  match self {
    :statement => "{name}: begin"
    :comment => "# {name}"
    :blank => " \t"
    :nothing => ""
  }
}

// Each line is made of rows with a CR between them, which some editors show as lines of their own.
test "no statement is swallowed, wherever a script has a CR" (lines: List<Rows>, is_named: Bool)
    with scenarios {
  var script = "", begun = List<Text>(), bad_line: Int? = none
  for index, rows in lines {
    name = "t{index.zero_pad(4)}"
    script += "{rows.map(row => row.words(name)).join("\r")}\n"
    if bad_line is not none { continue }
    if rows.count(row => row is :statement | :comment) > 1 {
      bad_line = index + 1
    } else if rows.has(:statement) {
      begun.push(name)
    }
  }

  told = begun.map(name => "{name}: begun\n").join("")
  with_office(() => {
    write_file("script", script)
    expect run_command(if is_named { "run office script" } else { "run office" }, input: script)
      == if bad_line is some(line_number) {
        CommandResult { exit_code: 2, stdout: told, stderr: stray_cr(line_number) }
      } else {
        CommandResult { stdout: told + begun.map(name => "{name}: abandoned\n").join("") }
      }
  })
}

test "a CR is named as the mistake, whatever else is wrong with its line" with scenarios {
  rest: List<u8> = each(copy "book wills 5".bytes, [0xc3], [0xff, '\n'])
  with_office(() => {
    expect run_command("run office", input: concat([each("book loans 5\r", "#\r"), rest]))
      == CommandResult { exit_code: 2, stderr: stray_cr(1) }
  })
}

// Two deeds, whose lines are too long to be read in one piece.
fn plots(price: Str) -> Text {
  wording = "Plot for {price} pounds. ".repeat(400)
  text_of([deed_script("oak", "sales", "", wording), deed_script("elm", "sales", "", wording)])
}

fn save_in_place(path: Str, text: Str) {
  main_host().edit_disk(disk => disk.write_file(path, text))
}

test "whenever a script is saved over, one version of it is run, or none" with scenarios {
  first = plots("125000")
  second = each("#\n{first}", plots("9000"), plots("999999"), "{first}cancel sales/1 Void\n", "")
  operation = each(1..=150)
  with_machine(() => {
    for folder in ["office", "first", "second", "neither"] {
      expect run_command("init {folder}") == CommandResult {}
      expect run_command("run {folder}", input: "book sales 10\n").exit_code == 0
    }

    write_file("script", first)
    (run, save) = sim.pause_at_file_operation(
      operation,
      1m,
      () => run_command("run office script"),
      _ => save_in_place("script", second),
    )

    if operation == 150 { expect save is none }  // So no operation was left out.
    expect run_command("run first", input: first).exit_code == 0
    expect run_command("run second", input: second).exit_code == 0
    journal = read_file("office/journal")
    if run.exit_code == 0 {
      expect journal == read_file("first/journal") or journal == read_file("second/journal")
    } else {
      expect save is not none and run.exit_code == 3 and run.stdout == ""
      expect journal == read_file("neither/journal")
    }
  })
}
