// Reads the lines of a script. README.md describes the language.
import codec
import sha256 { Sha256 }
import ./book { DeedId }
import ./calendar { Date, Year }
import ./decision { Request }
import ./position { Pages }
import ./register { NewBook, YearEnd }
import ./transaction { Draft, DraftPhrase, Placeholder }

// A request depends on the register. A step only changes one of the script's own transactions.
pub type Statement = request(Request) | step(transaction: Text, Step)

pub type Step =
  | begin
  | draft(Draft)
  | revise(number: Int, Draft)
  | savepoint(Text)
  | roll_back_to(Text)
  | roll_back

pub data BadSyntax { expected: Text }

const blanks = ascii_set(" \t")
const braces = ascii_set(`{}`)
const punctuation = ascii_set(`{}#/:`)

// Reads one script, a line at a time.
pub type Script { statements: Sha256 }

pub fn Script.new() -> Script { Script { statements: Sha256.new() } }

// Returns none for a blank line or a comment.
pub fn Script.read(edit self, line: [u8]) -> Statement? {
  statement = try parse(line)
  @statements.add(line.trim())
  @statements.add("\n")
  statement
}

// Identifies the latest statement by its text and that of all before it, so it's the same in every
// run of the script. Offices save these, so the way that they're worked out must never change.
pub fn Script.fingerprint(self) -> Text { codec.hex(@statements.digest()) }

// The line is neither blank nor a comment.
pub fn has_statement(line: [u8]) -> Bool {
  line.trim_start().first() is some(first) and first != '#'
}

fn parse(line: [u8]) -> Statement? {
  text = (line.utf8() else fail BadSyntax { expected: "UTF-8 text" }).trim()
  if not has_statement(text) { return none }

  var words = Words { rest: text }
  statement = words.statement()
  if not words.rest.is_empty() { fail BadSyntax { expected: "the end of the line" } }
  statement
}

// What's left of a line, which never begins with a blank.
type Words { rest: Str }

// Returns an empty word at the end of the line.
fn Words.next(edit self) -> Text {
  end = @rest.find_in(blanks) else @rest.size
  word = copy @rest[..end]
  @rest = @rest[end..].trim_start()
  word
}

fn Words.remainder(edit self, expected: Str) -> Text {
  if @rest.is_empty() { fail BadSyntax { expected } }
  text = copy @rest
  @rest = ""
  text
}

fn Words.statement(edit self) -> Statement {
  first = @next()
  if first.strip_suffix(":") is some(transaction) and is_name(transaction) {
    verb = @next()
    if verb != "commit" { return :step(transaction, @step(verb, transaction)) }
    return :request(:commit(transaction, if @rest.is_empty() { none } else { @date() }))
  }

  :request(match first {
    "book" => :book(NewBook { name: @name("a book"), volume_pages: @pages() })
    "cancel" => :mark(@deed(), :cancelled(@remainder("a reason")))
    "restore" => :mark(@deed(), :restored(@remainder("a reason")))
    "close" => :close(YearEnd { book: @name("a book"), year: @year() })
    else => fail BadSyntax {
      expected: "book, cancel, close, restore, or a transaction's name and a colon",
    }
  })
}

fn Words.step(edit self, verb: Str, transaction: Str) -> Step {
  match verb {
    "begin" => :begin
    "draft" => :draft(@draft(transaction))
    "revise" => :revise(@own_placeholder(transaction), @draft(transaction))
    "savepoint" => :savepoint(@name("a savepoint"))
    "rollback" if @rest.is_empty() => :roll_back
    "rollback" => :roll_back_to(@name("a savepoint"))
    else => fail BadSyntax { expected: "begin, draft, revise, savepoint, rollback or commit" }
  }
}

fn Words.name(edit self, what: Str) -> Text {
  name = @next()
  if not is_name(name) { fail BadSyntax { expected: "the name of {what}" } }
  name
}

fn Words.deed(edit self) -> DeedId {
  parse_deed_id(@next()) else fail BadSyntax { expected: "a deed, such as sales/1" }
}

fn Words.pages(edit self) -> Pages {
  parse_count(@next()) else fail BadSyntax { expected: "a number of pages, from 1 up" }
}

fn Words.year(edit self) -> Year {
  calendar.parse_year(@next()) else fail BadSyntax { expected: "a year, from 1000 to 9999" }
}

fn Words.date(edit self) -> Date {
  calendar.parse_date(@next())
    else fail BadSyntax { expected: "a real date from the year 1000 on, written YYYY-MM-DD" }
}

fn Words.own_placeholder(edit self, transaction: Str) -> Int {
  if parse_placeholder(@next(), transaction) is some(own) and own.transaction == transaction {
    return own.number
  }

  fail BadSyntax { expected: "one of this transaction's placeholders, such as #1" }
}

fn Words.draft(edit self, transaction: Str) -> Draft {
  book = @name("a book")
  pages = @pages()
  Draft { book, pages, wording: parse_wording(@remainder("the deed's wording"), transaction) }
}

fn is_name(word: Str) -> Bool {
  not word.is_empty()
    and word.find_in(punctuation) is none
    and word.chars.all(c => not (c.is_space() or c.is_unsafe_to_print()))
}

fn parse_count(digits: Str) -> Pages? { Pages.of(try digits.parse_digits(10)) }

fn parse_placeholder(word: Str, current: Str) -> Placeholder? {
  (prefix, digits) = word.cut('#')
  transaction = if prefix.is_empty() { current } else { prefix }
  if not is_name(transaction) { return none }
  Placeholder { transaction, number: try parse_count(try digits) }
}

fn parse_deed_id(word: Str) -> DeedId? {
  (book, digits) = word.cut('/')
  if not is_name(book) { return none }
  DeedId { book, number: try parse_count(try digits) }
}

// A lone brace is refused, so that a mistyped citation can't pass for words.
fn parse_wording(text: Str, transaction: Str) -> List<DraftPhrase> {
  var phrases = List<DraftPhrase>(), words = "", rest = text
  while rest.find_in(braces) is some(at) {
    words.add(rest[..at])
    if rest.get(at + 1) == rest[at] {
      words.add(rest[at..at + 1])
      rest = rest[at + 2..]
      continue
    }

    (citation, after) = parse_citation(rest[at..], transaction) else fail BadSyntax {
      expected: `a citation such as {#1}, {elm#1} or {sales/1}, or a doubled brace`,
    }

    if not words.is_empty() { phrases.push(:words(replace(edit words, ""))) }
    phrases.push(citation)
    rest = after
  }

  words.add(rest)
  if not words.is_empty() { phrases.push(:words(words)) }
  phrases
}

// Returns the citation that the text begins with, and what follows it.
fn parse_citation(text: Str, transaction: Str) -> (DraftPhrase, Str)? {
  (inside, after) = (try text.strip_prefix(`{`)).cut('}')
  citation: DraftPhrase = if parse_deed_id(inside) is some(id) {
    :deed(id)
  } else {
    :placeholder(try parse_placeholder(inside, transaction))
  }

  (citation, try after)
}
