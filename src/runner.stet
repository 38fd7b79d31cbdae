// Carries out a script's statements. Only those that change the register touch the disk, so
// drafting never holds up another run.
import ./display
import ./numbering { BadDraft }
import ./office { Office }
import ./register { Cancellation, Entry, NewBook }
import ./script { Statement, Step }
import ./session { NameTaken, Session }
import ./transaction { Placeholder }

// The statement changed nothing, and the script can go on.
pub data Refused { reason: Text }

pub type Runner { office: Office, session: Session }

pub fn Runner.new(take office: Office) -> Runner { Runner { office, session: Session.new() } }

// Returns what to tell the clerk. Whatever that says was saved is durable by then.
pub fn Runner.run(edit self, statement: Statement) -> Text {
  match statement {
    :book(new_book) => @open_book(new_book)
    :cancel(cancellation) => @cancel(cancellation)
    :step(transaction, step) => "{transaction}: {@take_step(transaction, step)}"
  }
}

pub fn Runner.open_transactions(self) -> List<Text> { @session.open.keys().sorted() }

fn Runner.open_book(edit self, new_book: NewBook) -> Text {
  NewBook { name, volume_pages } = new_book
  @office.change(register => {
    existing = register.books.get(name) else return Entry.book(new_book)
    if existing.volume_pages != volume_pages {
      fail Refused { reason: "{name} already has {display.volume_size(existing.volume_pages)}" }
    }

    none
  })

  "book {name} has {display.volume_size(volume_pages)}"
}

fn Runner.cancel(edit self, cancellation: Cancellation) -> Text {
  name = display.deed_id(cancellation.deed)
  @office.change(register => {
    if register.deed(cancellation.deed) is none { fail Refused { reason: "{name} doesn't exist" } }
    earlier = register.cancellations.get(cancellation.deed) else return Entry.cancel(cancellation)
    if earlier != cancellation.reason {
      fail Refused { reason: "{name} is already cancelled, for another reason" }
    }

    none
  })

  "{name} is cancelled"
}

fn Runner.take_step(edit self, name: Str, step: Step) -> Text {
  match step {
    :begin => {
      @session.begin(name)
      "begun"
    }
    :draft(draft) => "drafted {display.placeholder(@session.draft(name, draft))}"
    :revise(number, draft) => {
      placeholder = Placeholder { transaction: name, number }
      @session.revise(placeholder, draft)
      "revised {display.placeholder(placeholder)}"
    }
    :savepoint(savepoint) => {
      @session.set_savepoint(name, savepoint)
      "set savepoint {savepoint}"
    }
    :roll_back_to(savepoint) => {
      @session.roll_back_to(name, savepoint)
      "rolled back to {savepoint}"
    }
    :roll_back => {
      @session.roll_back(name)
      "rolled back"
    }
    :commit => @commit(name) catch failure {
      match failure {
        BadDraft(bad) => fail Refused { reason: @explain(name, bad) }
        NameTaken(_) => fail Refused { reason: "{name} is already committed, with other deeds" }
        else => fail failure
      }
    }
  }
}

fn Runner.commit(edit self, name: Str) -> Text {
  var report = ""
  @office.change(register => {
    receipt = @session.commit(name, register)
    verb = if receipt.is_repeat { "already committed" } else { "committed" }
    report = "{verb} {receipt.placeholders.size.with_noun("deed", "deeds")}"
    for index, deed in receipt.commit.deeds {
      report.add(
        "\n  {display.placeholder(receipt.placeholders[index])} is {display.citation(deed)}"
      )
    }

    if receipt.is_repeat { none } else { Entry.commit(receipt.commit) }
  })

  report
}

fn Runner.explain(self, name: Str, bad: BadDraft) -> Text {
  fault = match bad.fault {
    :unknown_book(book) => "is for {book}, and there's no such book"
    :too_long(pages, volume_pages) => "has {pages} pages, and a volume has only {volume_pages}"
    :unknown_deed(id) => "cites {display.deed_id(id)}, which doesn't exist"
    :unnumbered(cited) => "cites {display.placeholder(cited)}, which {@why_unnumbered(cited)}"
  }

  "{display.placeholder(Placeholder { transaction: name, number: bad.draft })} {fault}"
}

fn Runner.why_unnumbered(self, cited: Placeholder) -> Text {
  if @session.is_rolled_back(cited) { return "was rolled back" }
  is_drafted =
    @session.open.get(cited.transaction) is some(open) and cited.number <= open.drafts.size
  if is_drafted { "isn't committed yet" } else { "hasn't been drafted" }
}
