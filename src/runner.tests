// Plays generated scripts against the engine and against a plain model of the spec.
import system { FakeDisk }
import ./journal
import ./listing

with Fs, Disk, FileInfo, FileControl = FakeDisk.new()

type Clerk = ann | bob
type Shelf = loans | sales
type Point = s | t | u
type Small = Int where 1 <= it <= 3
type Length = Int where 1 <= it <= 6

const volume_pages = 5

type Cite = own(Small) | others(Clerk, Small) | deed(Shelf, Small)
type Cites = List<Cite> where it.size <= 3
data Paper { shelf: Shelf, pages: Length, cites: Cites }

type Action =
  | draft(Paper)
  | draft_plain(Shelf, Small)   // This is always valid, so that many commits go through.
  | draft_citing(Shelf, Small)  // So is this, which cites the latest drafts and deeds.
  | revise(Small, Paper)
  | savepoint(Point)
  | roll_back_to(Point)
  | roll_back
  | commit
  | cancel(Shelf, Small)

// Each of `cited` is a placeholder such as ann1#2, or a deed such as sales/1.
data ModelDraft { placeholder: Text, shelf: Shelf, pages: Int, cited: List<Text> }
data ModelDeed { shelf: Shelf, pages: Int, cited: List<Text>, is_cancelled: Bool = false }

// A savepoint is a copy of the drafts.
data Desk {
  name: Text,
  issued: Int = 0,
  drafts: List<ModelDraft> = [],
  saved: List<(Point, List<ModelDraft>)> = [],
}

// `citable` gives the index in `deeds` for each committed placeholder and deed.
data Model { deeds: List<ModelDeed> = [], citable: Map<Text, Int> = Map() }

// Returns the deed's number, volume, first page and last page, by filling its book from the start.
fn Model.locate(self, index: Int) -> (Int, Int, Int, Int) {
  var number = 0, volume = 1, used = 0
  for deed in @deeds[..index + 1].filter(deed => deed.shelf == @deeds[index].shelf) {
    if used + deed.pages > volume_pages { (volume, used) = (volume + 1, 0) }
    number += 1
    used += deed.pages
  }

  (number, volume, used - @deeds[index].pages + 1, used)
}

fn span(first: Int, last: Int) -> Text {
  if first < last { "pp. {first}-{last}" } else { "p. {last}" }
}

fn Model.citation(self, name: Str) -> Text {
  index = @citable.get(name) else panic("the model committed it")
  (number, volume, first, last) = @locate(index)
  "{@deeds[index].shelf.name}/{number} (vol. {volume}, {span(first, last)})"
}

fn Model.can_commit(self, drafts: [ModelDraft]) -> Bool {
  drafts.all(
    draft => draft.pages <= volume_pages
      and draft.cited.all(
        cited => @citable.has(cited) or drafts.any(own => own.placeholder == cited)
      )
  )
}

fn Model.commit(edit self, draft: ModelDraft) {
  index = @deeds.size
  @deeds.push(ModelDeed { shelf: draft.shelf, pages: draft.pages, cited: draft.cited })
  @citable[draft.placeholder] = index
  @citable["{draft.shelf.name}/{@locate(index).0}"] = index
}

// Returns the lines of the book's register below its heading.
fn Model.listing(self, shelf: Shelf) -> List<Text> {
  var lines = List<Text>(), open_volume = 0, used = volume_pages
  for index, deed in @deeds {
    if deed.shelf != shelf { continue }
    (number, volume, first, last) = @locate(index)
    if volume != open_volume {
      if used < volume_pages { lines.push("  Left blank: {span(used + 1, volume_pages)}") }
      lines.push("Volume {volume}")
    }

    citations = deed.cited.map(cited => " {@citation(cited)}").join("")
    lines.push("  No. {number}, {span(first, last)}: Deed{citations}")
    if deed.is_cancelled { lines.push("    CANCELLED: Void") }
    (open_volume, used) = (volume, last)
  }

  lines
}

fn model_draft(paper: Paper, name: Str, number: Int, desks: [Desk]) -> ModelDraft {
  cited = paper.cites.map(cite => match cite {
    :own(n) => "{name}#{n}"
    :others(clerk, n) => "{desks[Int(clerk)].name}#{n}"
    :deed(shelf, n) => "{shelf.name}/{n}"
  })

  ModelDraft { placeholder: "{name}#{number}", shelf: paper.shelf, pages: paper.pages, cited }
}

fn ModelDraft.words(self) -> Text {
  "{@shelf.name} {@pages} Deed{@cited.map(cited => " \{{cited}}").join("")}"
}

fn Runner.say(edit self, line: Str) -> Text { @run(line) else panic("a statement") }

fn begin(edit runner: Runner, name: Str) -> Desk {
  _ = runner.say("{name}: begin")
  _ = runner.say("{name}: savepoint s")
  Desk { name, saved: [(Point.s, [])] }
}

fn add_draft(edit runner: Runner, edit desk: Desk, draft: ModelDraft) {
  expect runner.say("{desk.name}: draft {draft.words()}").ends_with(" {draft.placeholder}")
  desk.issued += 1
  desk.drafts.push(draft)
}

test "the engine agrees with a plain model" (actions: List<(Clerk, Action)>) {
  journal.create("office")
  var runner = Runner.new(office.open("office")), model = Model {}
  for shelf in Shelf.all { _ = runner.say("book {shelf.name} {volume_pages}") }
  var desks: List<Desk> = [begin(edit runner, "ann"), begin(edit runner, "bob")]

  for turn, (clerk, action) in actions + [(Clerk.ann, Action.commit), (Clerk.bob, Action.commit)] {
    var desk = desks[Int(clerk)]
    name = copy desk.name
    match action {
      :draft(paper) =>
        add_draft(edit runner, edit desk, model_draft(paper, name, desk.issued + 1, desks))
      :draft_plain(shelf, pages) => {
        draft = model_draft(Paper { shelf, pages, cites: [] }, name, desk.issued + 1, desks)
        add_draft(edit runner, edit desk, draft)
      }
      :draft_citing(shelf, count) => {
        own = desk.drafts.last_items(count).map(draft => draft.placeholder)
        cited = own + model.citable.keys().last_items(count)
        draft = ModelDraft { placeholder: "{name}#{desk.issued + 1}", shelf, pages: 2, cited }
        add_draft(edit runner, edit desk, draft)
      }
      :revise(number, paper) => {
        draft = model_draft(paper, name, number, desks)
        line = "{name}: revise #{number} {draft.words()}"
        if desk.drafts.find_where(own => own.placeholder == draft.placeholder) is some(at) {
          _ = runner.say(line)
          desk.drafts[at] = draft
        } else {
          expect runner.say(line) fails session.Misstep.no_draft(_)
        }
      }
      :savepoint(point) => {
        _ = runner.say("{name}: savepoint {point.name}")
        desk.saved.push((point, desk.drafts))
      }
      :roll_back_to(point) => {
        line = "{name}: rollback {point.name}"
        if desk.saved.find_last_where(saved => saved.0 == point) is some(at) {
          _ = runner.say(line)
          desk.saved.truncate(at + 1)
          desk.drafts = desk.saved[at].1
        } else {
          expect runner.say(line) fails session.Misstep.no_savepoint(_)
        }
      }
      :roll_back => {
        _ = runner.say("{name}: rollback")
        desk = begin(edit runner, "{clerk.name}{turn}")
      }
      :commit if model.can_commit(desk.drafts) => {
        for draft in desk.drafts { model.commit(draft) }
        expect runner.say("{name}: commit").lines()[1..].join("\n")
          == desk.drafts
            .map(draft => "  {draft.placeholder} is {model.citation(draft.placeholder)}")
            .join("\n")
        desk = begin(edit runner, "{clerk.name}{turn}")
      }
      :commit => expect runner.say("{name}: commit") fails Refused { .. }
      :cancel(shelf, number) => {
        line = "cancel {shelf.name}/{number} Void"
        if model.citable.get("{shelf.name}/{number}") is some(index) {
          _ = runner.say(line)
          model.deeds[index].is_cancelled = true
        } else {
          expect runner.say(line) fails Refused { .. }
        }
      }
    }

    desks[Int(clerk)] = desk
  }

  reopened = office.open("office")
  expect reopened.register.books.size == Shelf.all.size
  for shelf in Shelf.all {
    var printed = List<u8>()
    book = reopened.register.books.get(shelf.name) else panic("the book was opened")
    listing.write_book(reopened.register, shelf.name, book, none, line => printed.extend(line))
    expect printed.utf8_lossy().lines()[1..].join("\n") == model.listing(shelf).join("\n")
  }
}
