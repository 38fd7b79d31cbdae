// Plays generated scripts against the engine and against a plain model of the spec.
import random
import system { FakeDisk }
import ./journal
import ./listing

with Fs, Disk, FileInfo, FileControl = FakeDisk.new()

type Clerk = ann | bob
type Shelf = loans | sales
type Point = s | t | u
type Small = Int where 1 <= it <= 3
type Length = Int where 1 <= it <= 6
type Year = Int where 2026 <= it <= 2029

const volume_pages = 5

table Day | text: Str {
  first   | "2026-01-31"
  second  | "2026-02-01"
  third   | "2026-12-31"
  fourth  | "2027-01-01"
  fifth   | "2027-01-02"
  sixth   | "2029-01-01"
}

type Cite = own(Small) | others(Clerk, Small) | deed(Shelf, Small)
type Cites = List<Cite> where it.size <= 3
data Paper { shelf: Shelf, pages: Length, cites: Cites }

type Action =
  | draft(Paper)
  | draft_plain(Shelf, Small)   // This is always valid, so that many commits go through.
  | draft_citing(Shelf, Small)  // So is this, which cites the latest drafts and deeds.
  | revise(Small, Paper)
  | savepoint(Point)
  | roll_back_to(Point)
  | roll_back
  | commit(Day?)
  | cancel(Shelf, Small, reason: Small)
  | cancel_recent(Shelf, Small, reason: Small)  // This counts back from the book's last deed.
  | restore(Shelf, Small, reason: Small)
  | restore_cancelled(Shelf, choice: u8, reason: Small)  // This picks one that's cancelled.
  | close(Shelf, Year)

fn year_of(date: Str) -> Int { date[..4].to_int() else panic("a date") }

// Each of `cited` is a placeholder such as ann1#2, or a deed such as sales/1.
data ModelDraft { placeholder: Text, shelf: Shelf, pages: Int, cited: List<Text> }

// `date` is empty if there's none, and `closes` is the year whose closing came after this deed.
data ModelDeed {
  shelf: Shelf,
  pages: Int,
  cited: List<Text>,
  date: Text,
  is_cancelled: Bool = false,
  marks: List<Text> = [],
  closes: Int? = none,
}

fn ModelDeed.is_after(self, date: Str) -> Bool { not @is_cancelled and @date > date }
fn ModelDeed.is_of(self, year: Int) -> Bool { not @is_cancelled and @date.starts_with("{year}") }

// A savepoint is a copy of the drafts.
data Desk {
  name: Text,
  issued: Int = 0,
  drafts: List<ModelDraft> = [],
  saved: List<(Point, List<ModelDraft>)> = [],
}

// `citable` gives the index in `deeds` for each committed placeholder and deed.
data Model { deeds: List<ModelDeed> = [], citable: Map<Text, Int> = Map() }

// Returns the deed's number, volume, first page and last page, by filling its book from the start.
fn Model.locate(self, index: Int) -> (Int, Int, Int, Int) {
  var number = 0, volume = 1, used = 0, is_bound = false
  for deed in @deeds[..index + 1].filter(deed => deed.shelf == @deeds[index].shelf) {
    if is_bound or used + deed.pages > volume_pages { (volume, used) = (volume + 1, 0) }
    number += 1
    used += deed.pages
    is_bound = deed.closes is not none
  }

  (number, volume, used - @deeds[index].pages + 1, used)
}

fn span(first: Int, last: Int) -> Text {
  if first < last { "pp. {first}-{last}" } else { "p. {last}" }
}

fn Model.citation(self, name: Str) -> Text {
  index = @citable.get(name) else panic("the model committed it")
  (number, volume, first, last) = @locate(index)
  "{@deeds[index].shelf.name}/{number} (vol. {volume}, {span(first, last)})"
}

fn Model.can_commit(self, drafts: [ModelDraft]) -> Bool {
  drafts.all(
    draft => draft.pages <= volume_pages
      and draft.cited.all(
        cited => @citable.has(cited) or drafts.any(own => own.placeholder == cited)
      )
  )
}

// Returns every reason to refuse sound drafts this date.
fn Model.objections(self, drafts: [ModelDraft], date: Str) -> List<Text> {
  var reasons = List<Text>()
  for index, deed in @deeds {
    book = deed.shelf.name
    is_written_in = drafts.any(draft => draft.shelf == deed.shelf)
    is_cited = drafts.any(draft => draft.cited.any(cited => @citable.get(cited) == index))
    if date.is_empty() {
      if is_written_in and not deed.date.is_empty() { reasons.push("{book} needs a date") }
      continue
    }

    is_last = not @deeds[index + 1..].any(next => next.shelf == deed.shelf and next.is_after(date))
    if deed.is_after(date) and (is_cited or (is_written_in and is_last)) {
      reasons.push("{book}/{@locate(index).0} is dated {deed.date}")
    }

    if not is_written_in { continue }
    closed = @deeds.filter(other => other.shelf == deed.shelf).filter_map(other => other.closes)
    if closed.any(year => year >= year_of(date)) {
      reasons.push("{book} is closed for {closed[closed.size - 1]}")
    }

    for year in 2026..year_of(date) {
      if deed.is_of(year) and not closed.has(year) {
        reasons.push("{book} must be closed for {year} first")
      }
    }
  }

  reasons
}

// Returns such words as "2026: 3 deeds, Nos. 1-3", or none if the book isn't closed for the year.
fn Model.closing(self, shelf: Shelf, year: Int) -> Text? {
  var count = 0
  for index, deed in @deeds.filter(deed => deed.shelf == shelf) {
    count += 1
    if deed.closes == year {
      if count == 1 { return "{year}: 1 deed, No. {index + 1}" }
      return "{year}: {count} deeds, Nos. {index + 2 - count}-{index + 1}"
    }

    if deed.closes is not none { count = 0 }
  }

  none
}

fn Model.close(edit self, shelf: Shelf, year: Int) {
  if @closing(shelf, year) is none
      and @deeds.any(deed => deed.shelf == shelf and deed.is_of(year)) {
    edit last = @deeds.last_where(deed => deed.shelf == shelf) else panic("it has a deed")
    last.closes = year
  }
}

// Returns the answer, or none if it's refused.
fn Model.cancel(edit self, name: Str, reason: Str) -> Text? {
  edit deed = @deeds[try @citable.get(name)]
  mark = "    CANCELLED: {reason}"
  if not deed.marks.has(mark) {
    if deed.is_cancelled { return none }
    deed.is_cancelled = true
    deed.marks.push(mark)
  }

  if not deed.is_cancelled { return "{name} was cancelled, and has since been restored" }
  "{name} is cancelled"
}

// Returns the answer, or none if it's refused.
fn Model.restore(edit self, name: Str, reason: Str) -> Text? {
  index = try @citable.get(name)
  mark = "    RESTORED: {reason}"
  if not @deeds[index].marks.has(mark) {
    if not @deeds[index].is_cancelled { return none }
    var tried = copy @deeds
    tried[index].is_cancelled = false
    tried[index].marks.push(mark)
    if not is_well_kept(tried.filter(deed => deed.shelf == tried[index].shelf)) { return none }
    @deeds = tried
  }

  if @deeds[index].is_cancelled { return "{name} was restored, and has since been cancelled" }
  "{name} is restored"
}

// The book's dates are in order, and it has one year between any two closings.
fn is_well_kept(deeds: [ModelDeed]) -> Bool {
  var dates = List<Text>(), years = Set<Int>()
  for deed in deeds {
    if not deed.is_cancelled and not deed.date.is_empty() {
      dates.push(deed.date)
      years.add(year_of(deed.date))
    }

    if deed.closes is some(year) { years.add(year) }
    if years.size > 1 { return false }
    if deed.closes is not none { years.clear() }
  }

  dates.is_sorted()
}

fn Model.commit(edit self, draft: ModelDraft, date: Str) {
  index = @deeds.size
  @deeds.push(ModelDeed { shelf: draft.shelf, pages: draft.pages, cited: draft.cited, date })
  @citable[draft.placeholder] = index
  @citable["{draft.shelf.name}/{@locate(index).0}"] = index
}

// Returns the lines of the book's register below its heading.
fn Model.listing(self, shelf: Shelf) -> List<Text> {
  var lines = List<Text>(), open_volume = 0, used = volume_pages
  for index, deed in @deeds {
    if deed.shelf != shelf { continue }
    (number, volume, first, last) = @locate(index)
    if volume != open_volume {
      if used < volume_pages { lines.push("  Left blank: {span(used + 1, volume_pages)}") }
      lines.push("Volume {volume}")
    }

    citations = deed.cited.map(cited => " {@citation(cited)}").join("")
    dated = if deed.date.is_empty() { "" } else { " {deed.date}," }
    lines.push("  No. {number},{dated} {span(first, last)}: Deed{citations}")
    lines.extend(deed.marks)
    (open_volume, used) = (volume, last)
    if deed.closes is some(year) and @closing(shelf, year) is some(closing) {
      lines.push("  Closed for {closing}")
      if used < volume_pages { lines.push("  Left blank: {span(used + 1, volume_pages)}") }
      used = volume_pages
    }
  }

  lines
}

// Cuts the year's volumes out of a book's full register.
fn bound_lines(lines: [Text], year: Int) -> List<Text> {
  var kept = List<Text>()
  for line in lines {
    if line.starts_with("Volume") {
      if kept.any(earlier => earlier.starts_with("  Closed for {year}")) { break }
      if kept.any(earlier => earlier.starts_with("  Closed")) { kept.clear() }
    }

    kept.push(line)
  }

  kept
}

fn printed(opened: Office, shelf: Shelf, year: Year?) -> Text {
  var bytes = List<u8>()
  book = opened.register.books.get(shelf.name) else panic("the book was opened")
  closing = if year is some(bound) { book.closing(bound) } else { none }
  listing.write_book(opened.register, shelf.name, book, closing, line => bytes.extend(line))
  bytes.utf8_lossy().lines()[1..].join("\n")
}

fn ModelDraft.words(self) -> Text {
  "{@shelf.name} {@pages} Deed{@cited.map(cited => " \{{cited}}").join("")}"
}

fn Runner.say(edit self, line: Str) -> Text { @run(line) else panic("a statement") }

// Returns none for a refusal.
fn Runner.ask(edit self, line: Str) -> Text? {
  @run(line) catch Refused(_) { none }
}

// The engine beside the model. Each of its actions is taken in both, which have to agree.
type Trial {
  runner: Runner,
  model: Model = Model {},
  desks: Map<Clerk, Desk> = Map(),
  begun: Int = 0,
}

fn Trial.new() -> Trial {
  journal.create("office")
  var trial = Trial { runner: Runner.new(office.open("office")) }
  for shelf in Shelf.all { _ = trial.runner.say("book {shelf.name} {volume_pages}") }
  for clerk in Clerk.all { trial.begin(clerk) }
  trial
}

fn Trial.begin(edit self, clerk: Clerk) {
  @begun += 1
  name = "{clerk.name}{@begun}"
  _ = @runner.say("{name}: begin")
  _ = @runner.say("{name}: savepoint s")
  @desks[clerk] = Desk { name, saved: [(Point.s, [])] }
}

// Gives the engine a statement of the clerk's transaction.
fn Trial.say(edit self, clerk: Clerk, words: Str) -> Text {
  @runner.say("{@desks[clerk].name}: {words}")
}

fn Trial.cited_by(self, clerk: Clerk, paper: Paper) -> List<Text> {
  paper.cites.map(cite => match cite {
    :own(n) => "{@desks[clerk].name}#{n}"
    :others(other, n) => "{@desks[other].name}#{n}"
    :deed(shelf, n) => "{shelf.name}/{n}"
  })
}

// Returns the clerk's latest drafts, and the latest of what's been committed.
fn Trial.latest_citable(self, clerk: Clerk, count: Small) -> List<Text> {
  own = @desks[clerk].drafts.last_items(count).map(draft => draft.placeholder)
  own + @model.citable.keys().last_items(count)
}

fn Trial.draft(edit self, clerk: Clerk, shelf: Shelf, pages: Int, cited: List<Text>) {
  @desks[clerk].issued += 1
  placeholder = "{@desks[clerk].name}#{@desks[clerk].issued}"
  draft = ModelDraft { placeholder, shelf, pages, cited }
  expect @say(clerk, "draft {draft.words()}").ends_with(" {placeholder}")
  @desks[clerk].drafts.push(draft)
}

fn Trial.revise(edit self, clerk: Clerk, number: Int, paper: Paper) {
  placeholder = "{@desks[clerk].name}#{number}"
  cited = @cited_by(clerk, paper)
  draft = ModelDraft { placeholder, shelf: paper.shelf, pages: paper.pages, cited }
  words = "revise #{number} {draft.words()}"
  if @desks[clerk].drafts.find_where(own => own.placeholder == placeholder) is some(at) {
    _ = @say(clerk, words)
    @desks[clerk].drafts[at] = draft
  } else {
    expect @say(clerk, words) fails session.Misstep.no_draft(_)
  }
}

fn Trial.set_savepoint(edit self, clerk: Clerk, point: Point) {
  _ = @say(clerk, "savepoint {point.name}")
  edit desk = @desks[clerk]
  desk.saved.push((point, desk.drafts))
}

fn Trial.roll_back_to(edit self, clerk: Clerk, point: Point) {
  words = "rollback {point.name}"
  if @desks[clerk].saved.find_last_where(saved => saved.0 == point) is some(at) {
    _ = @say(clerk, words)
    edit desk = @desks[clerk]
    desk.saved.truncate(at + 1)
    desk.drafts = desk.saved[at].1
  } else {
    expect @say(clerk, words) fails session.Misstep.no_savepoint(_)
  }
}

fn Trial.roll_back(edit self, clerk: Clerk) {
  _ = @say(clerk, "rollback")
  @begin(clerk)
}

fn Trial.commit(edit self, clerk: Clerk, date: Str) {
  drafts = @desks[clerk].drafts
  objections = @model.objections(drafts, date)
  words = "commit {date}"
  if not @model.can_commit(drafts) {
    expect @say(clerk, words) fails Refused { .. }
  } else if not objections.is_empty() {
    expect @say(clerk, words) fails Refused(refused) and objections.has(refused.reason)
  } else {
    for draft in drafts { @model.commit(draft, date) }
    receipt = drafts.map(draft => "  {draft.placeholder} is {@model.citation(draft.placeholder)}")
    expect @say(clerk, words).lines()[1..].join("\n") == receipt.join("\n")
    @begin(clerk)
  }
}

fn Trial.close(edit self, shelf: Shelf, year: Year) {
  @model.close(shelf, year)
  expect @runner.ask("close {shelf.name} {year}")
    == @model.closing(shelf, year).map(closing => "{shelf.name} is closed for {closing}")
}

fn Trial.cancel(edit self, shelf: Shelf, number: Int, reason: Int) {
  deed = "{shelf.name}/{number}"
  expect @runner.ask("cancel {deed} Reason {reason}") == @model.cancel(deed, "Reason {reason}")
}

fn Trial.restore(edit self, shelf: Shelf, number: Int, reason: Int) {
  deed = "{shelf.name}/{number}"
  expect @runner.ask("restore {deed} Reason {reason}") == @model.restore(deed, "Reason {reason}")
}

fn Trial.play(edit self, clerk: Clerk, action: Action, uses_dates: Bool) {
  match action {
    :draft(paper) => @draft(clerk, paper.shelf, paper.pages, @cited_by(clerk, paper))
    :draft_plain(shelf, pages) => @draft(clerk, shelf, pages, [])
    :draft_citing(shelf, count) => @draft(clerk, shelf, 2, @latest_citable(clerk, count))
    :revise(number, paper) => @revise(clerk, number, paper)
    :savepoint(point) => @set_savepoint(clerk, point)
    :roll_back_to(point) => @roll_back_to(clerk, point)
    :roll_back => @roll_back(clerk)
    :commit(some(day)) if uses_dates => @commit(clerk, day.text)
    :commit(_) => @commit(clerk, "")
    :close(shelf, year) => @close(shelf, year)
    :cancel(shelf, number, reason) => @cancel(shelf, number, reason)
    :cancel_recent(shelf, back, reason) => {
      number = @model.deeds.count(deed => deed.shelf == shelf) + 1 - back
      if number >= 1 { @cancel(shelf, number, reason) }
    }
    :restore(shelf, number, reason) => @restore(shelf, number, reason)
    :restore_cancelled(shelf, choice, reason) => {
      deeds = @model.deeds.filter(deed => deed.shelf == shelf)
      numbers = List.filled_by(deeds.size, i => i + 1).filter(n => deeds[n - 1].is_cancelled)
      if not numbers.is_empty() { @restore(shelf, numbers[choice % numbers.size], reason) }
    }
  }
}

// Opens the office afresh, and compares each book's register and binder's copies with the model's.
fn compare_listings(model: Model) {
  reopened = office.open("office")
  expect reopened.register.books.size == Shelf.all.size
  for shelf in Shelf.all {
    lines = model.listing(shelf)
    expect printed(reopened, shelf, none) == lines.join("\n")
    for year in 2026..=2029 {
      if model.closing(shelf, year) is none { continue }
      expect printed(reopened, shelf, year) == bound_lines(lines, year).join("\n")
    }
  }
}

fn compare_with_model(actions: [(Clerk, Action)], uses_dates: Bool) {
  var trial = Trial.new()
  for (clerk, action) in actions { trial.play(clerk, action, uses_dates) }
  for clerk in Clerk.all { trial.commit(clerk, "") }
  compare_listings(trial.model)
}

test "the engine agrees with a plain model" (actions: List<(Clerk, Action)>) {
  compare_with_model(actions, uses_dates: each(false, true))
}

// Drawn lists seldom get far into a book's life, so here the days move on, with slips both ways.
test "the engine agrees with the model over several years" (seed: u64) {
  var rng = random.new(seed), actions = List<(Clerk, Action)>()
  for step in 0..36 {
    clerk = Clerk.all[rng.below(2)]
    shelf = Shelf.all[rng.below(2)]
    small = 1 + rng.below(3)
    day = Day.all[(step / 6 + rng.below(4) - 2).clamp(0, Day.all.size - 1)]
    errand: List<Action> = match rng.below(8) {
      0 => [:close(shelf, year_of(day.text))]
      1 => [:cancel_recent(shelf, small, 1), :cancel_recent(shelf, 1, 1)]
      2 => [:commit(none), :roll_back]
      3 | 4 => [:draft_citing(shelf, small), :commit(day), :roll_back]
      else => [:draft_plain(shelf, small), :commit(day)]
    }

    for action in errand { actions.push((clerk, action)) }
  }

  compare_with_model(actions, uses_dates: true)
}

// Most deeds are soon cancelled, so one book collects dates that clash, and closings over them.
test "the engine agrees with the model on which deeds can be restored" (seed: u64) {
  var rng = random.new(seed), actions = List<(Clerk, Action)>()
  for _ in 0..30 {
    reason = 1 + rng.below(3)
    day = Day.all[rng.below(Day.all.size)]
    errand: List<Action> = match rng.below(8) {
      0 => [:close(:sales, year_of(day.text))]
      1 => [:cancel_recent(:sales, 1 + rng.below(3), reason)]
      2 => [:draft_plain(:sales, 1), :commit(day), :roll_back]
      3 | 4 | 5 => [
        :draft_plain(:sales, 1),
        :commit(day),
        :roll_back,
        :cancel_recent(:sales, 1, reason),
      ]
      else => [:restore_cancelled(:sales, u8(rng.below(256)), reason)]
    }

    for action in errand { actions.push((:ann, action)) }
  }

  compare_with_model(actions, uses_dates: true)
}
