// Reads a line, and tells whether it's whole. A script or a journal may be cut off within its last.
import io

// `bytes` leaves out the line's LF, which only the last line can lack.
pub data Line { bytes: List<u8>, has_ending: Bool }

// Returns none at the end of the input.
pub fn read_line(edit reader: io.Reader) -> Line? {
  start = reader.position()
  bytes = try reader.read_until('\n')

  // `read_until` drops the LF without saying whether it found one. If it did, the reader has moved
  // one byte further than the line is long.
  Line { has_ending: reader.position() - start > bytes.size, bytes }
}
