// The office's two files. `journal` has a line for each record, which begins with the checksum of
// that record and all before it. `head` says how much of it is known to be on the disk.
//
// A bad line past the head is what a crash left, unless an intact line follows it. Any other is
// damage. Without a head, a damaged last line would look like a torn one, and its numbers would be
// given out again.
//
// One whole line past the head is committed too. A crash may have left it, but so may someone who
// put back an older head after its numbers were shown.
import crc
import file_details
import io
import json { Json }
import system { FileTime }
import ./lines { read_line }

// A place between two lines of the journal, by the size and checksum of all that's before it. The
// file `head` holds one.
data Boundary { size: Size, checksum: u32 }
Boundary is Json { is_saved = true }

const beginning = Boundary { size: 0, checksum: 0 }
const checksum_digits = 8

pub type Unreadable = no_office | damaged(reason: Text)

pub type Journal {
  folder: Path,
  read_to: Boundary = beginning,  // How far this run has read.
  lines_read: Size = 0,
  last_survey: Survey? = none,
}

// The committed lines stop at `committed`, which is at the head or one line further on.
data Extent { head: Boundary, committed: Boundary }

// What a run found in the two files, at one moment under the lock.
type Survey {
  extent: Extent,
  tail: Tail,
  file: io.File,      // It's kept open so that no new file can get its identity.
  is_new_file: Bool,  // The run's previous survey, if it made one, was of another file.
}

// Enough to tell whether what's past the head has changed, without reading it all. A line of the
// same size may replace a torn one within a tick of the disk's clock, but begins with its checksum.
data Tail { head: Boundary, file_size: Int, changed: FileTime, start: List<u8> }

// Keeps other runs out until it's dropped. The journal was read to its end when the turn began.
pub unique type Turn { _lock: io.Lock }

pub fn Journal.new(folder: Path) -> Journal { Journal { folder } }

// Makes an empty journal, unless the folder has one already.
pub fn create(folder: Path) {
  // It saves a head only where it has found none, after taking the lock.
  claim before read_head(_) { lock_office returned _ }
  claim before io.save(_, _, _) { last read_head returned none }

  io.make_folders(folder)
  _lock = lock_office(folder)
  if read_head(folder) is none {
    _ = io.open_to_write("{folder}/journal")
    io.save("{folder}/head", json.encode(beginning))
  } else {
    io.sync(folder)  // Whoever made it may have been killed before this.
  }
}

// Passes `replay` each record that's been committed since this run last looked.
pub fn Journal.read<E>(edit self, replay: fn([u8]) fails E) {
  lock = lock_office(@folder)
  Extent { head, committed } = @durable_extent()

  // Committed lines never change, so other runs needn't wait while they're read.
  _ = take lock
  if @read_to != committed { @catch_up(head, replay) }

  // A line past the head is read only in a turn, which mends the head.
  if head != committed { _ = @take_turn(replay) }
}

// Like `read`, but then lets this run append.
pub fn Journal.take_turn<E>(edit self, replay: fn([u8]) fails E) -> Turn {
  // It takes the lock, then reads the head, and then reads the journal that far. If a whole line
  // follows, it reads that too, and mends the head.
  claim before read_head(_) { lock_office returned _ }
  claim if succeeds {
    last Journal.durable_extent returned extent
      and last read_head returned some(saved)
      and extent.head == saved
      and @read_to == extent.committed
      and (extent.head == extent.committed or Journal.mend_head returned _)
  }

  turn = Turn { _lock: lock_office(@folder) }
  Extent { head, committed } = @durable_extent()
  if head == committed { @catch_up(committed, replay) } else { @mend_head(committed, replay) }
  turn
}

// The record is durable when this returns. After a failure, it may or may not be committed.
// It has to be an object in compact JSON, or `find_intact_line` won't know its line by its form.
pub fn Journal.append(edit self, take _turn: Turn, record: Str) {
  require not record.has('\n')

  // The head never gets ahead of what's on the disk.
  claim before io.save(_, _, durable) { durable and io.File.sync returned _ }
  claim before io.File.sync(_) { io.File.write_at returned _ }
  claim before io.File.write_at(_, _, _) { not io.File.sync called }
  claim if succeeds { io.save returned _ }

  checksum = crc.crc32c(@read_to.checksum, record)
  line = "{prefix(checksum)}{record}\n"
  new_head = Boundary { size: @read_to.size + line.size, checksum }

  file = io.open_to_write("{@folder}/journal", create: false)
  if file.size() > @read_to.size { file.resize(@read_to.size) }
  file.write_at(@read_to.size, line)
  file.sync()
  io.save("{@folder}/head", json.encode(new_head))

  @read_to = new_head
  @lines_read += 1
}

// Even readers don't share it, since shared locks that overlap can keep a writer out for good.
fn lock_office(folder: Path) -> io.Lock {
  io.Folder.open_to_edit(folder).lock() catch io.Error { reason: :missing, .. } {
    fail Unreadable.no_office
  }
}

// Returns none if the folder has neither a head nor any records.
fn read_head(folder: Path) -> Boundary? {
  saved = io.read("{folder}/head") catch io.Error { reason: :missing, .. } {
    if io.stat("{folder}/journal") is some(stat) and stat.size > 0 {
      fail Unreadable.damaged("the head is missing")
    }

    return none
  }

  json.decode_saved<Boundary>(saved) catch _ { fail Unreadable.damaged("the head can't be read") }
}

// Returns the journal's extent, once its head is durable. Call it under the lock.
fn Journal.durable_extent(edit self) -> Extent {
  survey = @survey()
  @make_head_durable(survey)

  extent = survey.extent
  @last_survey = survey
  extent
}

fn Journal.survey(self) -> Survey {
  head = read_head(@folder) else fail Unreadable.no_office
  file = io.open("{@folder}/journal")
  if file.size() < head.size { fail Unreadable.damaged("the journal has lost its end") }

  is_same_file = @last_survey is some(last) and last.file.stat().is_same_file(file.stat())
  tail = glance_at_tail(file, head)

  // A torn line stays until the next append, and may be too long to read for every statement.
  was_passed_over = is_same_file and @last_survey is some(last) and last.passed_over(tail)
  committed = if was_passed_over { head } else { find_committed(file, head) }
  Survey { extent: Extent { head, committed }, tail, file, is_new_file: not is_same_file }
}

// The survey read just this tail, and found nothing committed in it.
fn Survey.passed_over(self, tail: Tail) -> Bool {
  @tail == tail and @extent.committed == @extent.head
}

// Whoever saved the head may have been killed between its rename and its sync. Nobody may show its
// numbers or add to it while a power cut could still take it back. Even a head that this run has
// seen may have been lost and mended since, in which case the journal is a new file.
fn Journal.make_head_durable(self, survey: Survey) {
  if survey.extent.head != @read_to or survey.is_new_file { io.sync(@folder) }
}

fn glance_at_tail(file: io.File, head: Boundary) -> Tail {
  metadata = file_details.metadata_of(file)
  start = file.reader(at: head.size, max_bytes: checksum_digits).read_all()
  Tail { head, file_size: metadata.size, changed: metadata.changed, start }
}

// Reads all that's past the head, and returns where the committed lines end. The next append cuts
// off the rest, so this fails if that's more than a crash could have left.
fn find_committed(file: io.File, head: Boundary) -> Boundary {
  var reader = file.reader(at: head.size), committed = head
  loop {
    start = reader.position()
    line = read_whole_line(edit reader) else return committed
    if start == committed.size and check_line(line, committed) is some((_, next)) {
      if committed != head {
        fail Unreadable.damaged("the head is older than the journal")
      }

      committed = next
    } else if find_intact_line(line) is some(at) and start + at > committed.size {
      fail Unreadable.damaged("an intact line of the journal follows a bad one")
    }
  }
}

// Returns where an intact line begins in `line`, which is partway if the ending before it was lost.
// A checksum depends on the lines before it, so after a bad one this has to go by form alone.
fn find_intact_line(line: [u8]) -> Int? {
  // A record is an object in compact JSON. Within it, ` {"` can only be the end of a string, and no
  // letter follows that. So no wording, and no remnant of a torn line, can pass for a line's start.
  space = try line.find_all_bytes(` {"`).last_where(at => line.get(at + 3)?.is_letter() == true)
  start = space - checksum_digits
  has_checksum = line.slice(start, space)?.parse_digits(16) is not none
  record = line[space + 1..]
  may_be_whole = record.size > json.max_size or json.parse_object(record) is not none
  if has_checksum and may_be_whole { start } else { none }
}

// Reads the line past the head, and makes it as durable as the others. Call it under the lock.
fn Journal.mend_head<E>(edit self, committed: Boundary, replay: fn([u8]) fails E) {
  // The head moves only once the journal has a durable copy, and this run has read that line.
  claim before io.copy_file(_, _, durable) { durable }
  claim before Journal.catch_up(_, _, _) { io.copy_file returned _ }
  claim before io.save(_, _, durable) { durable and Journal.catch_up returned _ }
  claim if succeeds { io.save returned _ and @read_to == committed }

  // If the line's sync failed, it reads back though it isn't on the disk, and neither syncing nor
  // writing it again is sure to save it. Cutting it off first could lose a number that was shown.
  io.copy_file("{@folder}/journal", "{@folder}/journal")
  @catch_up(committed, replay)
  io.save("{@folder}/head", json.encode(committed))
}

fn Journal.catch_up<E>(edit self, target: Boundary, replay: fn([u8]) fails E) {
  file = io.open("{@folder}/journal")
  var reader = file.reader(at: @read_to.size)
  while @read_to.size < target.size {
    line = read_whole_line(edit reader) else []
    (record, next) = check_line(line, @read_to)
      else fail Unreadable.damaged("line {@lines_read + 1} of the journal fails its checksum")
    replay(record)
    @read_to = next
    @lines_read += 1
  }

  if @read_to != target {
    fail Unreadable.damaged("the head doesn't match the journal")
  }
}

// Returns the next line without its ending, or none if it has none.
fn read_whole_line(edit reader: io.Reader) -> List<u8>? {
  line = try read_line(edit reader)
  if line.has_ending { take line.bytes } else { none }
}

// Returns the line's record and where it ends, or none if it can't be the one after `previous`.
fn check_line(line: [u8], previous: Boundary) -> ([u8], Boundary)? {
  record = try line.cut(' ').1
  checksum = crc.crc32c(previous.checksum, record)
  if not line.starts_with(prefix(checksum)) { return none }
  (record, Boundary { size: previous.size + line.size + 1, checksum })
}

fn prefix(checksum: u32) -> Text { "{Int(checksum).hex(checksum_digits)} " }
