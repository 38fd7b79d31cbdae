// The work of one open transaction. Nothing here has a deed number, and none of it is saved.
import ./book { DeedId }
import ./position { Pages }

// A transaction's drafts are numbered from 1, in the order that they were made.
pub data Placeholder { transaction: Text, number: Int }

pub type DraftPhrase = words(Text) | deed(DeedId) | placeholder(Placeholder)

pub data Draft { book: Text, pages: Pages, wording: List<DraftPhrase> }

// A draft or a revision, and what it replaced.
data Change { index: Size, previous: Draft? }

// `drafts` is how they stood when it was set. Only proofs keep that copy.
pub data Savepoint { name: Text, change_count: Size, drafts: ProofOnly<List<Draft?>> }

// The draft with placeholder n is at index n - 1. One that was rolled back leaves a none there.
pub type Transaction {
  pub readonly drafts: List<Draft?> = [],
  pub readonly savepoints: List<Savepoint> = [],
  changes: List<Change> = [],
  // The drafts at first, and after each change.
  history: ProofOnly<List<List<Draft?>>> = proof_only([[]]),
}
  // A placeholder that was rolled back never comes to stand for another draft.
  claim every method { keeps_rollbacks((old self).drafts, @drafts) }
  // Undoing the changes leads back through the history, and each savepoint is a moment in it.
  claim @history.size == @changes.size + 1 and are_same(@history[@changes.size], @drafts)
  claim every k in 0..@changes.size {
    @changes[k].index < @drafts.size and undoes(@changes[k], @history[k + 1], @history[k])
  }
  claim every point in @savepoints {
    point.change_count <= @changes.size and are_same(@history[point.change_count], point.drafts)
  }
  claim every i in 0..@savepoints.size {
    every j in i..@savepoints.size { @savepoints[i].change_count <= @savepoints[j].change_count }
  }

pub spec fn keeps_rollbacks(before: [Draft?], after: [Draft?]) -> Bool {
  after.size >= before.size
    and every i in 0..before.size { before[i] is not none or after[i] is none }
}

spec fn draft_at(drafts: [Draft?], index: Int) -> Draft? {
  if 0 <= index < drafts.size { drafts[index] } else { none }
}

// Each placeholder stands for the same draft in both, or for no draft in either.
pub spec fn are_same(a: [Draft?], b: [Draft?]) -> Bool {
  every index: Size { draft_at(a, index) == draft_at(b, index) }
}

spec fn undoes(change: Change, after: [Draft?], before: [Draft?]) -> Bool {
  draft_at(after, change.index) is not none and every index: Size {
    draft_at(before, index)
      == if index == change.index { change.previous } else { draft_at(after, index) }
  }
}

pub fn Transaction.new() -> Transaction {
  claim result.drafts.is_empty() and result.savepoints.is_empty()

  Transaction {}
}

// Returns the number of the draft's placeholder.
pub fn Transaction.add(edit self, take draft: Draft) -> Int {
  claim @drafts == old @drafts + [some(old draft)] and result == @drafts.size
  claim identical(@savepoints, old @savepoints)

  @changes.push(Change { index: @drafts.size, previous: none })
  @drafts.push(draft)
  @history = proof_only(@history + [@drafts])
  @drafts.size
}

// Replaces a draft, which keeps its placeholder. Returns false if there's no such draft any more.
pub fn Transaction.revise(edit self, number: Int, take draft: Draft) -> Bool {
  claim result == (draft_at(old @drafts, number - 1) is not none)
  claim @drafts
    == if result { (old @drafts).with_item_at(number - 1, old draft) } else { old @drafts }
  claim identical(@savepoints, old @savepoints)

  if not (1 <= number <= @drafts.size) { return false }
  edit current = @drafts[number - 1] else return false
  @changes.push(Change { index: number - 1, previous: replace(edit current, draft) })
  @history = proof_only(@history + [@drafts])
  true
}

pub fn Transaction.set_savepoint(edit self, name: Str) {
  claim sets_savepoint(old self, name, self)

  @savepoints.push(Savepoint { name, change_count: @changes.size, drafts: proof_only(@drafts) })
}

pub spec fn sets_savepoint(before: Transaction, name: Str, after: Transaction) -> Bool {
  after.drafts == before.drafts
    and after.savepoints.last() is some(point)
    and point.name == name
    and point.drafts == before.drafts
    and identical(after.savepoints, before.savepoints + [point])
}

// Undoes all that came after the latest savepoint with this name, which stays set. Returns false if
// there's no such savepoint.
pub fn Transaction.roll_back_to(edit self, name: Str) -> Bool {
  claim result == (old @savepoints).any(point => point.name == name)
  claim if result { rolls_back_to(old self, name, self) } else { identical(self, old self) }

  at = @savepoints.find_last_where(point => point.name == name) else return false
  change_count = @savepoints[at].change_count
  @savepoints.truncate(at + 1)

  undone = @changes.split_off(change_count)
  for k, change in reverse undone {
    invariant are_same(@drafts, @history[change_count + k])

    @drafts[change.index] = change.previous
  }

  @history = proof_only(@history[..change_count + 1])
  true
}

// The drafts are as they were at the savepoint, and those made since are rolled back.
pub spec fn rolls_back_to(before: Transaction, name: Str, after: Transaction) -> Bool {
  before.savepoints.find_last_where(point => point.name == name) is some(at)
    and are_same(after.drafts, before.savepoints[at].drafts)
    and after.drafts.size == before.drafts.size
    and identical(after.savepoints, before.savepoints[..at + 1])
}
