fn sale(pages: Pages) -> Draft { Draft { book: "sales", pages, wording: [] } }

fn Transaction.page_counts(self) -> List<Int?> { @drafts.map(draft => draft?.pages) }

test "a placeholder that was rolled back isn't given out again" {
  var transaction = Transaction.new()
  expect transaction.add(sale(1)) == 1
  transaction.set_savepoint("a")
  expect transaction.add(sale(2)) == 2
  expect transaction.roll_back_to("a")

  expect transaction.add(sale(3)) == 3
  expect not transaction.revise(each(0, 2, 4), sale(4))
  expect transaction.page_counts() == [1, none, 3]
}

test "a rollback undoes revisions too" {
  var transaction = Transaction.new()
  _ = transaction.add(sale(1))
  expect transaction.revise(1, sale(2))
  transaction.set_savepoint("a")
  expect transaction.revise(1, sale(3))
  expect transaction.revise(1, sale(4))
  expect transaction.revise(transaction.add(sale(5)), sale(6))
  expect transaction.page_counts() == [4, 6]

  expect transaction.roll_back_to("a")
  expect transaction.page_counts() == [2, none]
}

test "a savepoint outlasts a rollback to it, and later ones don't" {
  var transaction = Transaction.new()
  transaction.set_savepoint("a")
  transaction.set_savepoint("b")

  expect transaction.roll_back_to("a")
  expect not transaction.roll_back_to("b")
  expect transaction.roll_back_to("a")
}

test "a savepoint hides an earlier one with its name" {
  var transaction = Transaction.new()
  transaction.set_savepoint("a")
  _ = transaction.add(sale(1))
  transaction.set_savepoint("a")
  _ = transaction.add(sale(2))

  expect transaction.roll_back_to("a")
  expect transaction.page_counts() == [1, none]
}
