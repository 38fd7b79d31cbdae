// The `deeds` command. README.md describes its scripts and exit codes.
import cli
import io
import system
import ./calendar { Year }
import ./decision { Refused }
import ./display
import ./journal { Unreadable }
import ./listing
import ./office { Unconfirmed }
import ./runner { Runner }
import ./script { BadSyntax }
import ./session { Misstep }
import ./source { BadLine }

// Numbers a notary's deeds without gaps. OFFICE is the folder that holds the books.
type Command =
  | init(office: cli.File)                             // make an empty office
  | run(office: cli.File, script: cli.FileOrDash?)     // run a script, or standard input
  | register(office: cli.File, book: Text?, Printing)  // print one book, or all of them

data Printing {
  year: Text?,  // print only the volumes that were closed for this year
}

Command is cli.Cli
Printing is cli.Cli { year as "--year YEAR" }

const exit_refused: u8 = 1
const exit_mistake: u8 = 2
const exit_trouble: u8 = 3

// Something that the user has to correct.
data Mistake { message: Text }

// Every change to an office goes through the journal.
claim never uses files except [
  files.read,
  journal.create,
  journal.Journal.read,
  journal.Journal.take_turn,
  journal.Journal.append,
]

// So the claims on `settle` cover every entry that's saved.
claim never uses journal.Journal.append except [Runner.settle]

pub fn main() -> u8 {
  command = cli.read<Command>("deeds") catch e { return cli.report(e) }
  run(command) catch failure {
    match failure {
      Mistake(mistake) => report(exit_mistake, mistake.message)
      BadLine(bad) => report(exit_mistake, "line {bad.number}: {bad.fault.message}")
      Unreadable(:no_office) =>
        report(exit_trouble, "there's no office there; `deeds init` makes one")
      Unreadable(:damaged(reason)) => report(exit_trouble, "the office is damaged: {reason}")
      Unconfirmed(write) =>
        report(exit_trouble, "the last change may not have been saved: {write.cause}")
      io.Error(e) => report(exit_trouble, "{e}")
    }
  }
}

fn run(command: Command) -> u8 {
  match command {
    :init(folder) => journal.create(folder.path())
    :run(folder, file) => return run_script(folder.path(), file?.path())
    :register(folder, book, printing) =>
      print_register(folder.path(), book, read_year(printing.year))
  }

  0
}

fn run_script(folder: Path, script_path: Path?) -> u8 {
  input = source.open(script_path)
  var runner = Runner.new(office.open(folder)), exit_code: u8 = 0
  input.each_line((line_number, line) => {
    answer = (runner.run(line) else return) catch failure {
      match failure {
        Refused(refused) => {
          exit_code = exit_refused
          "line {line_number} refused: {refused.reason}"
        }
        BadSyntax(bad) => fail Mistake { message: "line {line_number}: expected {bad.expected}" }
        Misstep(misstep) => fail Mistake { message: "line {line_number}: {explain(misstep)}" }
        else => fail failure
      }
    }

    io.write_stdout("{answer}\n")
  })

  for name in runner.open_transactions() { io.write_stdout("{name}: abandoned\n") }
  exit_code
}

fn read_year(text: Text?) -> Year? {
  calendar.parse_year(try text)
    else fail Mistake { message: "--year takes a year, from 1000 to 9999" }
}

fn print_register(folder: Path, only: Text?, year: Year?) {
  opened = office.open(folder)
  books = opened.register.books
  var names = if only is some(name) { [name] } else { books.keys().sorted() }
  if year is some(bound) {
    names.retain(name => books.get(name)?.closing(bound) is not none)
    if names.is_empty() {
      subject = if only is some(name) { "{name} is" } else { "the books are" }
      fail Mistake { message: "{subject} not closed for {bound}" }
    }
  }

  io.with_stdout(
    add => for index, name in names {
      book = books.get(name) else fail Mistake { message: "there's no book named {name}" }
      if index > 0 { add("\n") }
      closing = if year is some(bound) { book.closing(bound) } else { none }
      listing.write_book(opened.register, name, book, closing, add)
    }
  )
}

fn explain(misstep: Misstep) -> Text {
  match misstep {
    :name_in_use(name) => "this script has already begun a transaction named {name}"
    :not_open(name) => "no transaction named {name} is open"
    :no_draft(placeholder) => "there's no draft {display.placeholder(placeholder)} to revise"
    :no_savepoint(name) => "there's no savepoint named {name}"
  }
}

fn report(exit_code: u8, message: Str) -> u8 {
  io.report(exit_code, "deeds: {system.unquoted_line(message)}")
}
