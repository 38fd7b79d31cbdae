// Runs a generated script many times over. The runs overlap and are cut off, while other scripts
// make the books and deeds that it lacked.
import io
import system { FakeDisk }
import ./decision { Refused }
import ./journal
import ./office
import ./register { Register }
import ./runner { Runner }
import ./session { Misstep }

with Fs, Disk, FileInfo, FileControl = FakeDisk.new()

type Matter = ash | elm | oak
type Shelf = loans | sales
type Small = Int where 1 <= it <= 2
type Cite = deed(Shelf, Small) | placeholder(Matter, Small)
data Paper { shelf: Shelf, pages: Small, cite: Cite? }

table Day | text: Str {
  undated | ""
  spring  | "2026-03-02"
  autumn  | "2026-10-01"
  next    | "2027-01-04"
}

type Line =
  | book(Shelf, Small)
  | cancel(Shelf, Small, reason: Small)
  | restore(Shelf, Small, reason: Small)
  | close(Shelf, Small)
  | draft(Matter, Paper)
  | draft_and_commit(Matter, Paper, Day)
  | revise(Matter, Small, Paper)
  | roll_back_drafts(Matter)
  | roll_back(Matter)
  | commit(Matter, Day)

type Terminal = left | right
type LineCount = Int where 1 <= it <= 12

type Event =
  | advance(Terminal, LineCount)
  | restart(Terminal)
  | rival(Shelf, Day)
  | rival_closing(Shelf, Small)
  | rival_cancel(Shelf, Small, reason: Small)
  | rival_restore(Shelf, Small, reason: Small)

fn Paper.words(self) -> Text {
  cited = match @cite {
    none => ""
    some(:deed(shelf, n)) => "\{{shelf.name}/{n}}"
    some(:placeholder(matter, n)) => "\{{matter.name}#{n}}"
  }

  "{@shelf.name} {@pages} Deed {cited}"
}

fn Line.words(self) -> Text {
  match self {
    :book(shelf, pages) => "book {shelf.name} {pages}"
    :cancel(shelf, number, reason) => "cancel {shelf.name}/{number} Reason {reason}"
    :restore(shelf, number, reason) => "restore {shelf.name}/{number} Reason {reason}"
    :close(shelf, year) => "close {shelf.name} {2025 + year}"
    :draft(matter, paper) => "{matter.name}: draft {paper.words()}"
    :draft_and_commit(matter, paper, day) =>
      "{matter.name}: draft {paper.words()}\n{matter.name}: commit {day.text}"
    :revise(matter, number, paper) => "{matter.name}: revise #{number} {paper.words()}"
    :roll_back_drafts(matter) => "{matter.name}: rollback start"
    :roll_back(matter) => "{matter.name}: rollback"
    :commit(matter, day) => "{matter.name}: commit {day.text}"
  }
}

fn script_of(lines: [Line]) -> List<Text> {
  var text = "book sales 2\n"
  for matter in Matter.all {
    text.add("{matter.name}: begin\n{matter.name}: savepoint start\n")
  }

  for line in lines { text.add("{line.words()}\n") }
  for matter in Matter.all { text.add("{matter.name}: commit\n") }
  text.lines().map(line => copy line)
}

type Run { runner: Runner, lines_run: Size = 0 }

fn Run.new() -> Run { Run { runner: Runner.new(office.open("office")) } }

// Leaves out the words that mark a repeat. It goes on after a mistake, to reach more of the script.
fn Run.answer(edit self, line: Str) -> Text {
  answer = (@runner.run(line) else panic("a statement")) catch failure {
    return match failure {
      Refused(refused) => "refused: {refused.reason.cut_text(" (as in an earlier run").0}"
      Misstep(_) => "mistake"
      else => fail failure
    }
  }

  answer
    .replace("already committed", "committed")
    .replace("was cancelled, and has since been restored", "is cancelled")
    .replace("was restored, and has since been cancelled", "is restored")
}

// `told` has the first answer that any run gave to each line.
fn Run.advance(edit self, count: Int, script: [Text], edit told: List<Text>) {
  for line in script[@lines_run..].first_items(count) {
    answer = @answer(line)
    if @lines_run == told.size { told.push(answer) }
    expect answer == told[@lines_run]
    @lines_run += 1
  }
}

// Another script enters one deed, and opens its book or tries other dates if need be.
fn run_rival(name: Str, shelf: Shelf, day: Day) {
  var run = Run.new()
  _ = run.answer("{name}: begin")
  _ = run.answer("book {shelf.name} 2")
  _ = run.answer("{name}: draft {shelf.name} 1 Rival")
  done = "{name}: committed 1 deed"
  for tried in [day][..] + Day.all {
    if run.answer("{name}: commit {tried.text}").starts_with(done) { return }
  }

  expect run.answer("{name}: commit 2028-01-03").starts_with(done)
}

data Exchange { line: Text, answer: Text }

// Another script has this line. Its first is its own, so that no earlier refusal stands for it.
fn run_alone(index: Int, line: Line) -> Exchange {
  var run = Run.new()
  _ = run.answer("rival{index}: begin")
  Exchange { line: line.words(), answer: run.answer(line.words()) }
}

// Returns the statement that would make each of the register's marks.
fn mark_statements(register: Register) -> List<Text> {
  var statements = List<Text>()
  for name, book in register.books {
    for number, marks in book.marks {
      statements += marks.map(mark => match mark {
        :cancelled(reason) => "cancel {name}/{number} {reason}"
        :restored(reason) => "restore {name}/{number} {reason}"
      })
    }
  }

  statements
}

test "all runs of a script get the same answers" (lines: List<Line>, events: List<Event>) {
  journal.create("office")
  script = script_of(lines)
  var runs: List<Run> = [Run.new(), Run.new()], told = List<Text>(), rival_deeds = 0
  var exchanges = List<Exchange>()
  for index, event in events {
    match event {
      :advance(terminal, count) => runs[Int(terminal)].advance(count, script, edit told)
      :restart(terminal) => runs[Int(terminal)] = Run.new()
      :rival(shelf, day) => {
        run_rival("rival{index}", shelf, day)
        rival_deeds += 1
      }
      :rival_closing(shelf, year) => exchanges.push(run_alone(index, :close(shelf, year)))
      :rival_cancel(shelf, number, reason) =>
        exchanges.push(run_alone(index, :cancel(shelf, number, reason)))
      :rival_restore(shelf, number, reason) =>
        exchanges.push(run_alone(index, :restore(shelf, number, reason)))
    }
  }

  for edit run in runs { run.advance(script.size, script, edit told) }
  for index, line in script { exchanges.push(Exchange { line, answer: told[index] }) }

  // The register has just the deeds, marks and closings that the clerks were told of.
  opened = office.open("office")
  register = opened.register
  deeds_told = told.sum(answer => answer.count(" (vol. "))
  expect register.books.values().sum(book => book.deeds.size) == deeds_told + rival_deeds
  marked = exchanges.filter(said => said.answer.cut(' ').1 is some("is cancelled" | "is restored"))
  expect mark_statements(register).sorted() == Set.of(marked.map(said => said.line)).keys().sorted()
  expect register.books.values().sum(book => book.closings.size)
    == Set.of(exchanges.map(said => said.answer).filter(answer => answer.contains(", No"))).size

  // Even when all that the script lacked exists, another run writes nothing.
  for shelf in Shelf.all {
    for copy_number in 1..=2 { run_rival("{shelf.name}{copy_number}", shelf, :undated) }
  }

  saved = io.read("office/journal")
  var last_run = Run.new()
  last_run.advance(script.size, script, edit told)
  expect io.read("office/journal") == saved
}
