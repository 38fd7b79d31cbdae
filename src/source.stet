// Gets a script's lines, and decides what counts as one. An ordinary file is read whole at the
// start, so that saving over it can't change the run. Anything else is read as its lines arrive.
import file_details
import io
import ./lines { Line, read_line }
import ./script

const byte_order_mark = "\u{feff}"

pub type Source { input: Input, needs_last_ending: Bool }

type Input = snapshot(bytes: List<u8>, position: Size) | stream(io.Reader)

pub data BadLine { number: Int, fault: LineFault }

pub table LineFault | message: Str {
  stray_cr          | "it has text on both sides of a CR; end each line with LF or CR LF"
  no_ending         | "the statement has no line ending, so it may have been cut off"
}

// Reads standard input if there's no path.
pub fn open(path: Path?) -> Source {
  input = open_input(path)

  // A pipe ends the same way whether its writer finished or died. So except in an ordinary file
  // that's named, only a line ending shows that a statement is whole.
  Source { needs_last_ending: path is none or input is :stream(_), input }
}

// Passes `handle` each line's number and text, up to the first that's a `BadLine`.
pub fn Source.each_line<E>(take self, handle: fn(Int, [u8]) fails E) {
  var number = 0
  while @input.next_line() is some(line) {
    number += 1
    is_whole = line.has_ending or not @needs_last_ending
    handle(number, line_text(line.bytes, number, is_whole))
  }
}

fn line_text(bytes: [u8], number: Int, is_whole: Bool) -> [u8] {
  text = if number == 1 { bytes.strip_prefix(byte_order_mark) else bytes } else { bytes }
  if text.trim().has('\r') { fail BadLine { number, fault: :stray_cr } }
  if is_whole { return text }

  if script.has_statement(text) { fail BadLine { number, fault: :no_ending } }
  text.trim_partial_char()  // A comment may be cut off anywhere.
}

fn open_input(path: Path?) -> Input {
  file = if path is some(named) {
    io.open(named)
  } else {
    io.open_stdin() else return rest_of_stdin()
  }

  if file.stat().kind is not :file { return :stream(file.into_reader()) }

  file.fail_if_changed(() => {
    // It's read twice, since a save within one tick of the disk's clock can keep its size and time.
    bytes = file.read_all()
    if file.read_all() != bytes { fail file.error(:changed) }
    Input.snapshot(bytes, 0)
  })
}

// `io.open_stdin` passes over a file that's partly read or open for writing, as well as a pipe.
fn rest_of_stdin() -> Input {
  before = file_details.metadata("/dev/stdin", follow: true) else return :stream(io.stdin())
  if before.kind is not :file { return :stream(io.stdin()) }

  bytes = io.read_stdin()
  after = file_details.metadata("/dev/stdin", follow: true)
  if after?.size != before.size or after?.changed != before.changed {
    fail io.error("/dev/stdin", :changed)
  }

  :snapshot(bytes, 0)
}

fn Input.next_line(edit self) -> Line? {
  match edit self {
    :snapshot(bytes, position) => {
      if position == bytes.size { return none }
      (line, rest) = bytes[position..].cut('\n')
      position = bytes.size - (rest?.size else 0)
      Line { bytes: line, has_ending: rest is not none }
    }
    :stream(reader) => read_line(edit reader)
  }
}
