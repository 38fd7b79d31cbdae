import system { FakeDisk }

with Fs, Disk, FileInfo, FileControl = FakeDisk.new()

fn add(record: Str) {
  var journal = Journal.new("office")
  journal.append(journal.take_turn(_ => {}), record)
}

fn create_with(records: [Str]) {
  create("office")
  for record in records { add(record) }
}

fn unread(edit journal: Journal) -> List<Text> {
  var records = List<Text>()
  journal.read(record => records.push(record.utf8_lossy()))
  records
}

fn all_records() -> List<Text> {
  var journal = Journal.new("office")
  unread(edit journal)
}

test "a run reads only what's new" {
  create_with(["one", "two words"])
  var journal = Journal.new("office")
  expect unread(edit journal) == ["one", "two words"]

  add("three")
  expect unread(edit journal) == ["three"]
  expect unread(edit journal).is_empty()
}

test "a journal has to be created, and creating it again loses nothing" {
  expect all_records() fails Unreadable.no_office
  io.make_folders("office")
  expect add("one") fails Unreadable.no_office

  create_with(["one"])
  create("office")
  expect all_records() == ["one"]
}

test "a journal whose creation was cut short survives a power cut in its first append" {
  Fs.failing_changes = [each(0..10)]
  create("office") catch _ {}
  Fs.failing_changes = []

  Disk.power_loss_after = each(0..5)
  add("one") catch _ {}
  Disk.restart(0)

  create("office")
  expect all_records().is_empty()
}

test "a line that never got its head is ignored, and then replaced" {
  create_with(["one"])
  head = io.read("office/head")
  add("a longer one")
  io.save("office/head", head)
  whole = io.read("office/journal")
  io.save("office/journal", whole[..each(13..=whole.size)])
  expect all_records() == ["one"]

  add("two")
  expect all_records() == ["one", "two"]
  expect io.read("office/journal").size == 26
}

test "damage to any byte of either file is found" {
  create_with(["one", "two"])
  path: Path = "office/{each("journal", "head")}"
  var bytes = io.read(path)
  at = each(0..bytes.size)
  if each(true, false) { bytes.truncate(at) } else { bytes[at] ^= each(1, 0x20, 0x80) }
  io.save(path, bytes)

  expect all_records() fails Unreadable.damaged(_)
  expect add("three") fails Unreadable.damaged(_)
  expect io.read(path) == bytes
}

test "a journal that has lost its head isn't started again" {
  create_with(["one"])
  io.remove("office/head")

  expect create("office") fails Unreadable.damaged("the head is missing")
  expect add("two") fails Unreadable.damaged("the head is missing")
}

test "an old head doesn't cut off committed records" {
  create_with(["one"])
  head = io.read("office/head")
  add("two")
  add("three")
  io.save("office/head", head)

  expect add("four") fails Unreadable.damaged("the head is older than the journal")
}

test "a run notices that its office was replaced" {
  create_with(["one"])
  var journal = Journal.new("office")
  _ = unread(edit journal)
  io.remove_tree("office")
  create_with(["uno", "dos"].first_items(each(0..=2)))

  expect unread(edit journal) fails Unreadable.damaged(_)
}
