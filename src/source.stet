// Gets a script's lines. An ordinary file is read whole at the start, so that saving over it can't
// change the run. Anything else is read as its lines arrive.
import file_details
import io

pub type Source = snapshot(bytes: List<u8>, position: Size) | stream(io.Reader)

// `bytes` leaves out the line's LF, which only the last line can lack.
pub data Line { bytes: List<u8>, has_ending: Bool }

// Reads standard input if there's no path.
pub fn open(path: Path?) -> Source {
  file = if path is some(named) {
    io.open(named)
  } else {
    io.open_stdin() else return rest_of_stdin()
  }

  if file.stat().kind is not :file { return :stream(file.into_reader()) }

  file.fail_if_changed(() => {
    // It's read twice, since a save within one tick of the disk's clock can keep its size and time.
    bytes = file.read_all()
    if file.read_all() != bytes { fail file.error(:changed) }
    Source.snapshot(bytes, 0)
  })
}

// `io.open_stdin` passes over a file that's partly read or open for writing, as well as a pipe.
fn rest_of_stdin() -> Source {
  before = file_details.metadata("/dev/stdin", follow: true) else return :stream(io.stdin())
  if before.kind is not :file { return :stream(io.stdin()) }

  bytes = io.read_stdin()
  after = file_details.metadata("/dev/stdin", follow: true)
  if after?.size != before.size or after?.changed != before.changed {
    fail io.error("/dev/stdin", :changed)
  }

  :snapshot(bytes, 0)
}

pub fn Source.next_line(edit self) -> Line? {
  match edit self {
    :snapshot(bytes, position) => {
      if position == bytes.size { return none }
      (line, rest) = bytes[position..].cut('\n')
      position = bytes.size - (rest?.size else 0)
      Line { bytes: line, has_ending: rest is not none }
    }
    :stream(reader) => {
      start = reader.position()
      bytes = try reader.read_until('\n')
      Line { has_ending: reader.position() - start > bytes.size, bytes }
    }
  }
}
