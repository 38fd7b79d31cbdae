// The work of one open transaction. Nothing here has a deed number, and none of it is saved.
import ./book { DeedId }
import ./position { Pages }

// A transaction's drafts are numbered from 1, in the order that they were made.
pub data Placeholder { transaction: Text, number: Int }

pub type DraftPhrase = words(Text) | deed(DeedId) | placeholder(Placeholder)

pub data Draft { book: Text, pages: Pages, wording: List<DraftPhrase> }

type Step = savepoint(Text) | drafted(index: Size) | revised(index: Size, previous: Draft)

// The draft with placeholder n is at index n - 1. One that was rolled back leaves a none there.
pub type Transaction { pub readonly drafts: List<Draft?> = [], steps: List<Step> = [] }
  // A placeholder that was rolled back never comes to stand for another draft.
  claim every method { keeps_rollbacks((old self).drafts, @drafts) }

pub spec fn keeps_rollbacks(before: [Draft?], after: [Draft?]) -> Bool {
  after.size >= before.size
    and every i in 0..before.size { before[i] is not none or after[i] is none }
}

pub fn Transaction.new() -> Transaction { Transaction {} }

// Returns the number of the draft's placeholder.
pub fn Transaction.add(edit self, take draft: Draft) -> Int {
  @steps.push(:drafted(@drafts.size))
  @drafts.push(draft)
  @drafts.size
}

// Replaces a draft, which keeps its placeholder. Returns false if there's no such draft any more.
pub fn Transaction.revise(edit self, number: Int, take draft: Draft) -> Bool {
  if not (1 <= number <= @drafts.size) { return false }
  edit current = @drafts[number - 1] else return false
  @steps.push(:revised(number - 1, replace(edit current, draft)))
  true
}

pub fn Transaction.set_savepoint(edit self, name: Str) { @steps.push(:savepoint(name)) }

// Undoes all that came after the latest savepoint with this name, which stays set. Returns false if
// there's no such savepoint.
pub fn Transaction.roll_back_to(edit self, name: Str) -> Bool {
  at = @steps.find_last_where(step => step is :savepoint(set) and set == name) else return false

  for step in reverse @steps.split_off(at + 1) {
    match step {
      :savepoint(_) => {}
      :drafted(index) => @drafts[index] = none
      :revised(index, previous) => {
        edit current = @drafts[index] else panic("a revision is undone before its draft is")
        current = previous
      }
    }
  }

  true
}
