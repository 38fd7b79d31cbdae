import system { FakeDisk }
import ./register { NewBook }

with Fs, Disk, FileInfo, FileControl = FakeDisk.new()

fn new_book(name: Str) -> Entry? { Entry.book(NewBook { name, volume_pages: 10 }) }

test "a change sees what other runs have committed" {
  journal.create("office")
  var first = open("office"), second = open("office")
  first.change(_ => new_book("sales"))
  second.change(register => new_book("after-{register.books.size}"))

  expect open("office").register.books.keys() == ["sales", "after-1"]
}

test "a record with a good checksum and bad contents is damage" {
  journal.create("office")
  var journal = Journal.new("office")
  sales = `{"book":{"name":"sales","volume_pages":10}}`
  for record in [sales, each(sales, "words", `{"book":{"name":"wills","volume_pages":0}}`)] {
    journal.append(journal.take_turn(_ => {}), record)
  }

  expect open("office") fails Unreadable.damaged(_)
}

test "a full disk leaves the register as it was" {
  journal.create("office")
  var office = open("office")
  Fs.free_bytes = 0

  expect office.change(_ => new_book("sales")) fails Unconfirmed { .. }
  expect open("office").register.books.is_empty()
}
