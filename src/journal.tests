import system { FakeDisk }
import tasks

with Fs, Disk, FileInfo, FileControl = FakeDisk.new()

// Like an entry, each record is a JSON object.
fn record_of(name: Str) -> Text { `{"name":"` + name + `"}` }

const one = record_of("one")
const two = record_of("two")
const three = record_of("three")
const four = record_of("four")
const last = record_of("last")

// This has the form of what comes before the record in a line.
const sample_prefix = "01234567 "

fn line_size(record: Str) -> Int { "{sample_prefix}{record}\n".size }

fn add(record: Str) {
  var journal = Journal.new("office")
  journal.append(journal.take_turn(_ => {}), record)
}

fn create_with(records: [Text]) {
  create("office")
  for record in records { add(record) }
}

fn unread(edit journal: Journal) -> List<Text> {
  var records = List<Text>()
  journal.read(record => records.push(record.utf8_lossy()))
  records
}

fn all_records() -> List<Text> {
  var journal = Journal.new("office")
  unread(edit journal)
}

fn file_stats() -> List<io.Stat> { io.list("office").map(entry => entry.stat) }

// Puts back the head that the journal had when these were its only records.
fn restore_head(records: [Text]) {
  size = records.sum(record => line_size(record))
  io.save("office/head", json.encode(Boundary { size, checksum: crc.crc32c(0, records.join("")) }))
}

test "a run reads only what's new" {
  create_with([one, record_of("two words")])
  var journal = Journal.new("office")
  expect unread(edit journal) == [one, record_of("two words")]

  add(three)
  expect unread(edit journal) == [three]
  expect unread(edit journal).is_empty()
}

test "a journal has to be created, and creating it again loses nothing" {
  expect all_records() fails Unreadable.no_office
  io.make_folders("office")
  expect add(one) fails Unreadable.no_office

  create_with([one])
  create("office")
  expect all_records() == [one]
}

test "a journal whose creation was cut short survives a power cut in its first append" {
  Fs.failing_changes = [each(0..10)]
  create("office") catch _ {}
  Fs.failing_changes = []

  has_head = io.exists("office/head")
  changes = each(0..5)
  Disk.power_loss_after = changes
  add(one) catch _ {}
  Disk.restart(0)

  // The third change syncs the line.
  create("office")
  expect if has_head and changes >= 3 { all_records() == [one] } else { all_records().is_empty() }
}

test "a torn or garbled line past the head is ignored, and then replaced" {
  create_with([one, record_of("a longer one")])
  if each(true, false) { restore_head([one]) } else { restore_head([]) }
  var bytes = io.read("office/journal")
  at = each(line_size(one)..bytes.size)
  if each(true, false) { bytes.truncate(at) } else { bytes[at] ^= each(1, 0x20, 0x80) }
  io.save("office/journal", bytes)
  expect all_records() == [one]
  expect io.read("office/journal") == bytes

  add(two)
  expect all_records() == [one, two]
  expect io.read("office/journal").size == line_size(one) + line_size(two)
}

test "reading changes no file if the head is up to date" {
  create_with([one])
  io.open_to_write("office/journal").add(each("", "0123", "{sample_prefix}garbled\n"))
  before = file_stats()

  expect all_records() == [one]
  expect file_stats() == before
}

test "a damaged journal's head isn't mended" {
  create_with([one, two])
  restore_head([one])
  io.open_to_write("office/journal").write_at(sample_prefix.size, "x")
  before = file_stats()

  expect all_records() fails Unreadable.damaged("line 1 of the journal fails its checksum")
  expect file_stats() == before
}

test "damage to any byte of either file is found" {
  create_with([one, two])
  path: Path = "office/{each("journal", "head")}"
  var bytes = io.read(path)
  at = each(0..bytes.size)
  if each(true, false) { bytes.truncate(at) } else { bytes[at] ^= each(1, 0x20, 0x80) }
  io.save(path, bytes)

  expect all_records() fails Unreadable.damaged(_)
  expect add(three) fails Unreadable.damaged(_)
  expect io.read(path) == bytes
}

test "a journal that has lost its head isn't started again" {
  create_with([one])
  io.remove("office/head")

  expect create("office") fails Unreadable.damaged("the head is missing")
  expect add(two) fails Unreadable.damaged("the head is missing")
}

test "an old head doesn't cut off committed records" {
  create_with([one])
  head = io.read("office/head")
  add(two)
  add(three)
  io.save("office/head", head)

  expect add(four) fails Unreadable.damaged("the head is older than the journal")
}

test "a run notices that its office was replaced" {
  create_with([one])
  var journal = Journal.new("office")
  _ = unread(edit journal)
  io.remove_tree("office")
  create_with([record_of("uno"), record_of("dos")].first_items(each(0..=2)))

  expect unread(edit journal) fails Unreadable.damaged(_)
}

test "a run can append while another is reading" {
  create_with([one])
  var journal = Journal.new("office")
  (_, waited) = tasks.all(
    () => journal.read(_ => { _ = tasks.sleep(10s) }),
    () => {
      _ = tasks.sleep(1s)
      began = Clock.monotonic()
      add(two)
      Clock.monotonic() - began
    },
  )

  expect waited < 1s
  expect unread(edit journal) == [two]
}

type Millis = Int where 0 <= it <= 10_000
data Visit { start: Millis, role: Role }
type Role = writer | reader(time_per_record: Millis)

const longest_write_ms = 2000  // This leaves time for all the other writers to go first.

// Returns the records that the visitor saw, which for a writer end with its own.
fn pay_visit(visit: Visit, own: Str) -> List<Text> {
  _ = tasks.sleep(Duration.from_ms(visit.start))
  var journal = Journal.new("office"), seen = List<Text>()
  began = Clock.monotonic()
  match visit.role {
    :writer => {
      journal.append(journal.take_turn(record => seen.push(record.utf8_lossy())), own)
      seen.push(own)
      expect Clock.monotonic() - began < Duration.from_ms(longest_write_ms)
    }
    :reader(time_per_record) => journal.read(record => {
      seen.push(record.utf8_lossy())
      _ = tasks.sleep(Duration.from_ms(time_per_record))
    })
  }

  seen
}

test "readers hold up no writer, and all see the same journal" (drawn: List<Visit>) {
  visits = drawn.first_items(8)
  create_with([one, two])
  seen = tasks.map_index(visits.size, i => pay_visit(visits[i], record_of("record {i}")))

  records = all_records()
  expect records.size == 2 + visits.count(visit => visit.role is :writer)
  for i, visit in visits {
    finished =
      visits.count(other => other.role is :writer and other.start + longest_write_ms <= visit.start)
    expect seen[i].size >= 2 + finished and seen[i] == records[..seen[i].size]
  }
}

type ChangeCount = Int where 0 <= it <= 24
type Mishap = nothing | failure(after: ChangeCount) | power_cut(after: ChangeCount, seed: u8)
type Job = create | read | add_line | add_long_line

fn Mishap.begin(self) {
  match self {
    :nothing => {}
    :failure(after) => Fs.failing_changes = [after]
    :power_cut(after, _) => Disk.power_loss_after = after
  }
}

fn Mishap.end(self) {
  Fs.failing_changes = []
  if self is :power_cut(_, seed) { Disk.restart(seed) }
}

// Returns the records that the job's user now knows to be committed.
fn do_job(job: Job, name: Str) -> List<Text> {
  match job {
    :create => {
      create("office")
      []
    }
    :read => all_records()
    :add_line | :add_long_line => {
      // A long line reaches into new blocks of the disk, which a failed sync treats differently.
      record = record_of(name.pad_end(if job is :add_long_line { 5000 } else { 0 }))
      add(record)
      [record]
    }
  }
}

// Any job may build on what an earlier one left unfinished.
test "no series of mishaps damages a journal or loses a record" (jobs: List<(Job, Mishap)>) {
  var known = Set<Text>()
  first = (Job.create, Mishap.failure(each(0..10)))
  for index, (job, mishap) in [first][..] + jobs.first_items(6) {
    mishap.begin()
    records = do_job(job, "record {index}") catch failure {
      match failure {
        Unreadable(:no_office) => expect known.is_empty()
        Unreadable(:damaged(_)) => fail failure
        io.Error(_) => expect mishap is not :nothing
      }

      []
    }

    known.extend(records)
    mishap.end()
  }

  Disk.restart(0)
  create("office")
  add(last)
  records = all_records()
  expect Set.of(records).has_all(known) and records.last() == last
}

// A run that stays open while others come and go.
type Clerk { journal: Journal, seen: List<Text> = [] }

fn Clerk.new() -> Clerk { Clerk { journal: Journal.new("office") } }

fn Clerk.look(edit self) { @seen.append(unread(edit @journal)) }

fn Clerk.add(edit self, record: Str) {
  turn = @journal.take_turn(earlier => @seen.push(earlier.utf8_lossy()))
  @journal.append(turn, record)
  @seen.push(record)
}

type Desk = front | back
type Act = look | add_line | add_long_line | start_again
type Event = work(Desk, Act, Mishap) | old_head | cache_dropped

fn Clerk.act(edit self, act: Act, name: Str) {
  match act {
    :look => @look()
    :add_line => @add(record_of(name))
    :add_long_line => @add(record_of(name.pad_end(5000)))
    :start_again => self = Clerk.new()
  }
}

test "a record that was seen keeps its place, through old heads and mishaps" (events: List<Event>) {
  create_with([one])
  var clerks: List<Clerk> = [Clerk.new(), Clerk.new()], shown: List<Text> = [one]
  for index, event in events.first_items(16) {
    match event {
      :cache_dropped => Disk.drop_cache()
      // With a line that nobody has seen, this head would be two behind, which is damage.
      :old_head => if io.read("office/journal").count(byte => byte == '\n') == shown.size {
        restore_head(shown[..shown.size - 1])
      }
      :work(desk, act, mishap) => {
        edit clerk = clerks[Int(desk)]
        mishap.begin()
        clerk.act(act, "record {index}") catch io.Error(_) {
          expect mishap is not :nothing
          clerk = Clerk.new()
        }

        mishap.end()
        if not clerk.seen.is_empty() {
          expect clerk.seen.first_items(shown.size) == shown
          shown = clerk.seen
        }

        if mishap is :power_cut(_, _) { clerks = [Clerk.new(), Clerk.new()] }
      }
    }
  }

  Disk.restart(0)
  add(last)
  expect all_records().first_items(shown.size) == shown
}

// After a failed sync the line reads back, though it's not on the disk and no later sync saves it.
test "a record whose append failed lasts once anyone has seen it" {
  create_with([one])
  Fs.failing_changes = [each(0..8)]
  add(record_of("two".pad_end(each(0, 5000)))) catch _ {}
  is_whole = io.read("office/journal").count(byte => byte == '\n') == 2

  Fs.failing_changes = [each(0..16)]
  seen = all_records() catch io.Error(_) { all_records() }
  Fs.failing_changes = []
  expect seen.size == if is_whole { 2 } else { 1 }

  Disk.restart(0)
  expect all_records() == seen
}

test "a run that's still open can add to a journal whose head another run half mended" {
  create("office")
  var clerk = Clerk.new()
  clerk.add(one)
  restore_head([])

  Fs.failing_changes = [each(0..16)]
  _ = all_records() catch _ { [] }
  Fs.failing_changes = []

  Disk.power_loss_after = each(0..24)
  clerk.add(two) catch io.Error(_) {}
  Disk.restart(0)
  expect all_records().first_items(clerk.seen.size) == clerk.seen
}

// A record whose wording imitates lines of the journal.
fn deed(name: Str, repeats: Int = 1) -> Text {
  wording = `0123abcd {"deed":1} 0123abcd {} 0123abcd {`.repeat(repeats)
  `{"deed":{"name":"` + name + `","words":` + json.encode(wording) + `}}`
}

type Harm = flip(u8) | put(u8) | insert(u8) | remove | blank_onward | blank_so_far

// Harms the byte at `at` of the line, or all those on one side of it.
fn Harm.apply(self, edit line: List<u8>, at: Int) {
  match self {
    :flip(bits) => line[at] ^= bits
    :put(byte) => line[at] = if line[at] == byte { 'x' } else { byte }
    :insert(byte) => line.insert(at, byte)
    :remove => _ = line.remove(at)
    :blank_onward => for i in at..line.size { line[i] = 0 }
    :blank_so_far => for i in 0..=at { line[i] = 0 }
  }
}

fn journal_lines() -> List<List<u8>> {
  bytes = io.read("office/journal")
  bytes.split_inclusive('\n').map(line => copy line)
}

fn expect_damage(lines: [List<u8>]) {
  bytes = lines.join([])
  io.save("office/journal", bytes)
  before = file_stats()

  expect all_records() fails Unreadable.damaged(_)
  expect add(deed("new")) fails Unreadable.damaged(_)
  expect file_stats() == before and io.read("office/journal") == bytes
}

test "whichever byte is wrong, a bad line doesn't hide the one after it" {
  records: List<Text> = [deed("oak"), deed("elm"), deed("ash")]
  create_with(records)
  restore_head(records[..each(0, 1)])
  var lines = journal_lines()
  harm =
    each(Harm.flip(1), :put('\n'), :put(' '), :insert('\n'), :remove, :blank_onward, :blank_so_far)
  at = each(0..lines[1].size)
  harm.apply(edit lines[1], at)

  expect_damage(lines)
}

type LineIndex = Int where 0 <= it <= 3

test "an intact line past the head is never erased" (
  in_head: LineIndex,
  harms: List<(LineIndex, Harm, u8)>,
  is_end_torn: Bool,
) {
  records = List.filled_by(5, i => deed("t{i}"))
  create_with(records)
  restore_head(records[..in_head])

  var lines = journal_lines()
  for (index, harm, at) in harms.first_items(6) {
    harm.apply(edit lines[max(index, in_head)], at % lines[max(index, in_head)].size)
  }

  if is_end_torn { lines.push(copy lines[0][..20]) }
  expect_damage(lines)
}

type Repeats = Int where 0 <= it <= 120
type Cut = Int where 0 <= it <= 8

// A line that's torn may be written over by a shorter one, and that by another.
test "whatever power cuts leave past the head, the journal opens" (
  appends: List<(Repeats, Cut, u8)>,
  is_garbled: Bool,
  is_head_behind: Bool,
) {
  create_with([deed("first")])
  Disk.garbles_torn_writes = is_garbled
  var records = all_records()
  for index, (repeats, changes, seed) in appends.first_items(8) {
    record = deed("t{index}", repeats)
    Disk.power_loss_after = changes
    add(record) catch io.Error(_) {}
    Disk.restart(seed)

    now = all_records()
    expect now == records or now == records + [record]
    records = now
  }

  if is_head_behind { restore_head(records[..records.size - 1]) }
  expect all_records() == records
}

test "what's left of a longer line isn't taken for an intact one" {
  create_with([deed("oak"), deed("elm")])
  var lines = journal_lines()
  restore_head([deed("oak")][..each(0, 1)])
  at = each(1..lines[1].size)
  match each(0..3) {
    0 => lines[1][at - 1] = '\n'
    1 => Harm.blank_so_far.apply(edit lines[1], at - 1)
    else => lines[1].remove_range(0, at)
  }

  io.save("office/journal", lines.join([]))
  expect all_records() == [deed("oak")]
}

type Tear = cut_short | no_ending | garbled | blank | split

fn Tear.apply(self, edit line: List<u8>) {
  match self {
    :cut_short => line.truncate(line.size / 2)
    :no_ending => _ = line.pop()
    :garbled => line[line.size / 2] ^= 1
    :blank => line = List.filled(line.size, u8(0))
    :split => line[line.size / 2] = '\n'
  }
}

// Leaves `one` in the journal, and then what a crash made of the line of `record`.
fn create_torn(record: Str, tear: Tear) {
  create_with([one, record])
  var lines = journal_lines()
  tear.apply(edit lines[1])
  io.save("office/journal", lines.join([]))
  restore_head([one])
}

fn bytes_read() -> Int {
  Disk.read_at.calls.sum(call => if call.result is :ok(n) { n } else { 0 })
    + Disk.read_at_yielding.calls.sum(call => if call.result is :ok(n) { n } else { 0 })
}

test "a torn line costs a run one reading of it, whatever the run does" (acts: List<Bool>) {
  create_torn(deed("long", 4000), each(Tear.all))
  size = io.read("office/journal").size
  before = bytes_read()

  var clerk = Clerk.new()
  clerk.look()
  for takes_turn in acts.first_items(20) {
    if takes_turn {
      _ = clerk.journal.take_turn(_ => {})
    } else {
      clerk.look()
    }
  }

  clerk.add(last)
  expect size <= bytes_read() - before < size + size / 10
  expect all_records() == [one, last]
}

test "a run that has passed over a torn line notices whatever takes its place" {
  create_torn(deed("oak"), each(Tear.all))
  var clerk = Clerk.new()
  clerk.look()

  // Some of these are just as long as the torn line, and one even has its checksum.
  record = each(deed("oak"), deed("elm"), deed("ox"), deed("oak", 0), deed("oak", 2))
  add(record)
  if each(true, false) { restore_head([one]) }

  clerk.add(last)
  expect clerk.seen == [one, record, last] and all_records() == clerk.seen
}

test "a run that has passed over a torn line doesn't erase an intact one after it" {
  create_torn(deed("oak"), each(Tear.all))
  var clerk = Clerk.new()
  clerk.look()

  io.open_to_write("office/journal").add("{sample_prefix}{deed("elm")}\n")
  expect clerk.add(last) fails Unreadable.damaged(_)
}
