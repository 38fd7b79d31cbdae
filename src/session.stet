// The transactions of one script. Any number of them may be open at once.
part proofs/repeats

import ./book { Deed, DeedId }
import ./calendar { Date }
import ./dating
import ./numbering { Outcomes }
import ./position { page_count }
import ./register { Commit, Entry, Register, has_deed, keeps_deeds }
import ./transaction { Draft, Placeholder, Transaction, rolls_back_to, sets_savepoint }

// A step that makes no sense at this point in the script.
pub type Misstep =
  | name_in_use(transaction: Text)
  | not_open(transaction: Text)
  | no_draft(Placeholder)
  | no_savepoint(Text)

pub type Session { pub readonly open: Map<Text, Transaction> = Map(), ended: Outcomes = Map() }
  claim every name, _ in @open { not @ended.has(name) }
  // What a placeholder became is final.
  claim every method {
    every name, ids in (old self).ended { @ended.get(name) == ids }
  }
  // Nothing brings back a placeholder that was rolled back.
  claim every method {
    every placeholder: Placeholder {
      if (old self).is_rolled_back(placeholder) { @is_rolled_back(placeholder) }
    }
  }

pub fn Session.new() -> Session { Session {} }

pub spec fn Session.is_entered_in(self, register: Register, pending: [Deed]) -> Bool {
  opaque

  numbering.are_entered(@ended, register, pending)
}

pub fn Session.is_rolled_back(self, placeholder: Placeholder) -> Bool {
  number = placeholder.number
  if @open.get(placeholder.transaction) is some(transaction) {
    1 <= number <= transaction.drafts.size and transaction.drafts[number - 1] is none
  } else {
    @ended.get(placeholder.transaction) is some(ids)
      and 1 <= number <= ids.size
      and ids[number - 1] is none
  }
}

// Every other transaction is as it was.
spec fn changes_only(before: Session, name: Str, after: Session) -> Bool {
  every other: Text {
    other == name
      or (identical(after.open.get(other), before.open.get(other))
        and after.ended.get(other) == before.ended.get(other))
  }
}

// A name can't be used twice, or a citation of an old placeholder could find a new draft.
pub fn Session.begin(edit self, name: Str) {
  claim changes_only(old self, name, self)
  claim succeeds == not ((old @open).has(name) or (old @ended).has(name))
  claim if succeeds {
    @open[name].drafts.is_empty() and @open[name].savepoints.is_empty()
  }

  if @open.has(name) or @ended.has(name) { fail Misstep.name_in_use(name) }
  @open[name] = Transaction.new()
}

pub fn Session.draft(edit self, name: Str, draft: Draft) -> Placeholder {
  claim changes_only(old self, name, self)
  claim succeeds == (old @open).has(name)
  claim if succeeds {
    @open[name].drafts == (old @open)[name].drafts + [some(draft)]
      and identical(@open[name].savepoints, (old @open)[name].savepoints)
      and result.transaction == name
      and result.number == @open[name].drafts.size
  }

  edit transaction = @open.get(name) else fail Misstep.not_open(name)
  Placeholder { transaction: name, number: transaction.add(draft) }
}

pub fn Session.revise(edit self, placeholder: Placeholder, draft: Draft) {
  claim changes_only(old self, placeholder.transaction, self)
  claim succeeds
    == ((old @open).get(placeholder.transaction) is some(was)
      and 1 <= placeholder.number <= was.drafts.size
      and was.drafts[placeholder.number - 1] is not none)
  claim if succeeds {
    (old @open).get(placeholder.transaction) is some(was)
      and @open.get(placeholder.transaction) is some(now)
      and now.drafts == was.drafts.with_item_at(placeholder.number - 1, draft)
      and identical(now.savepoints, was.savepoints)
  }

  name = placeholder.transaction
  edit transaction = @open.get(name) else fail Misstep.not_open(name)
  if not transaction.revise(placeholder.number, draft) { fail Misstep.no_draft(placeholder) }
}

pub fn Session.set_savepoint(edit self, name: Str, savepoint: Str) {
  claim changes_only(old self, name, self)
  claim succeeds == (old @open).has(name)
  claim if succeeds { sets_savepoint((old @open)[name], savepoint, @open[name]) }

  edit transaction = @open.get(name) else fail Misstep.not_open(name)
  transaction.set_savepoint(savepoint)
}

pub fn Session.roll_back_to(edit self, name: Str, savepoint: Str) {
  claim changes_only(old self, name, self)
  claim succeeds
    == ((old @open).get(name) is some(was) and was.savepoints.any(point => point.name == savepoint))
  claim if succeeds { rolls_back_to((old @open)[name], savepoint, @open[name]) }

  edit transaction = @open.get(name) else fail Misstep.not_open(name)
  if not transaction.roll_back_to(savepoint) { fail Misstep.no_savepoint(savepoint) }
}

// Ends the transaction, and rolls back all of its placeholders.
pub fn Session.roll_back(edit self, name: Str) {
  claim changes_only(old self, name, self)
  claim succeeds == (old @open).has(name)
  claim not @open.has(name)
  claim if succeeds {
    (old self).open.get(name) is some(transaction) and every number in 1..=transaction.drafts.size {
      @is_rolled_back(Placeholder { transaction: name, number })
    }
  }

  transaction = @open.swap_remove(name) else fail Misstep.not_open(name)
  @ended[name] = List<DeedId?>.filled(transaction.drafts.size, none)
}

// `placeholders` has the placeholder of each of the commit's deeds. A repeat is in the register
// already.
pub data Receipt { commit: Commit, placeholders: List<Placeholder> = [], is_repeat: Bool }

// The register has other deeds under the transaction's name.
pub data NameTaken {}

// Ends the transaction, and returns the commit for the caller to add to the register. A clerk who
// was cut off can't know whether a commit was saved, so repeating one gives the same numbers.
pub fn Session.commit(edit self, name: Str, date: Date?, register: Register) -> Receipt {
  claim changes_only(old self, name, self)
  claim if (old self).cites_rolled_back(name) { fails }

  // Under a new name, it goes through exactly when its drafts are sound and its date suits them.
  claim if (old self).open.has(name) and not register.commits.has(name) {
    if not (old self).has_sound_drafts(name, register) {
      fails numbering.BadDraft(_)
    } else if not (old self).can_be_dated(name, date, register) {
      fails dating.BadDate(_)
    } else {
      succeeds
    }
  }

  // A transaction that's refused stays open, so that it can be mended.
  claim if fails { identical(self, old self) }

  // The receipt is for this transaction's drafts, and its deeds have the commit's date, or like it
  // have none. That goes for a repeat too.
  claim if succeeds { accounts_for_drafts(result, old self, name, self) }
  claim if succeeds {
    every deed in result.commit.deeds { deed.date == date }
  }

  // The deeds of a new commit are the ones that were numbered.
  claim if succeeds and not register.commits.has(name) {
    (old @open).get(name) is some(was)
      and numbering.number_drafts(register, old @ended, name, was.drafts, date) returns slots
      and @has_committed(name, slots, result)
  }

  // Those of a repeat are the very ones that are in the register under that name.
  claim if succeeds { result.is_repeat == register.commits.has(name) }
  claim if succeeds and register.commits.get(name) is some(ids) {
    are_registered_as(result.commit.deeds, ids, register)
  }

  // A repeat goes through if those deeds are what the drafts say, and have its date.
  claim every slots: List<Deed?> {
    if (old self).repeats(name, date, register, slots) {
      succeeds and @has_committed(name, slots, result)
    }
  }

  // The register will take a new commit, and will then have every deed that the session can cite.
  claim if succeeds and (old self).is_entered_in(register, []) {
    if result.is_repeat {
      @is_entered_in(register, [])
    } else {
      register.accepts(:commit(result.commit)) and @is_entered_in(register, result.commit.deeds)
    }
  }

  transaction = @open.get(name) else fail Misstep.not_open(name)
  earlier = register.commits.get(name)
  slots = if earlier is some(committed) {
    numbering.match_drafts(register, @ended, name, transaction.drafts, date, committed)
      else fail NameTaken {}
  } else {
    numbered = numbering.number_drafts(register, @ended, name, transaction.drafts, date)
    proof dating.deeds_stand_for_drafts(register, @ended, name, transaction.drafts, date, numbered)
    dating.check(register, numbered)
    numbered
  }

  _ = @open.swap_remove(name)
  @ended[name] = numbering.ids_of(slots)
  make_receipt(name, slots, is_repeat: earlier is not none)
}

// `slots` has the deed for each of the transaction's drafts, at the same index.
fn make_receipt(name: Str, slots: [Deed?], is_repeat: Bool) -> Receipt {
  claim lists(result, name, slots) and result.is_repeat == is_repeat

  // No deed is left out.
  claim result.commit.deeds.size == slots.count(slot => slot is not none)
  claim every slot in slots {
    if slot is some(deed) { has_deed(result.commit.deeds, deed.id()) }
  }

  var receipt = Receipt { commit: Commit { transaction: name, deeds: [] }, is_repeat }
  for index, slot in slots {
    receipt.commit.deeds.push(slot else continue)
    receipt.placeholders.push(Placeholder { transaction: name, number: index + 1 })
  }

  receipt
}

// The receipt has the deeds of `slots` in order, each beside the placeholder for its index.
spec fn lists(receipt: Receipt, name: Str, slots: [Deed?]) -> Bool {
  placeholders = receipt.placeholders
  deeds = receipt.commit.deeds
  receipt.commit.transaction == name
    and deeds == numbering.kept(slots)
    and placeholders.size == deeds.size
    and every k in 0..placeholders.size {
      placeholders[k].transaction == name
        and 1 <= placeholders[k].number <= slots.size
        and slots[placeholders[k].number - 1] == deeds[k]
        and (k == 0 or placeholders[k - 1].number < placeholders[k].number)
    }
}

// The receipt loses no draft and makes up no deed. It has each remaining draft's placeholder once,
// in order, beside that draft's own deed.
spec fn accounts_for_drafts(receipt: Receipt, before: Session, name: Str, after: Session) -> Bool {
  placeholders = receipt.placeholders
  deeds = receipt.commit.deeds
  before.open.get(name) is some(transaction)
    and receipt.commit.transaction == name
    and deeds.size == transaction.drafts.count(slot => slot is not none)
    and placeholders.size == deeds.size
    and every k in 0..placeholders.size {
      after.pairs(placeholders[k], deeds[k], name, transaction.drafts, before.ended)
        and (k == 0 or placeholders[k - 1].number < placeholders[k].number)
    }
}

// The deed has the book, length and wording of the placeholder's draft, and is the one that any
// citation of the placeholder will name.
spec fn Session.pairs(
  self,
  placeholder: Placeholder,
  deed: Deed,
  name: Str,
  drafts: [Draft?],
  earlier: Outcomes,
) -> Bool {
  placeholder.transaction == name
    and 1 <= placeholder.number <= drafts.size
    and drafts[placeholder.number - 1] is some(draft)
    and deed.book == draft.book
    and page_count(deed.position) == draft.pages
    and @ended.get(name) is some(ids)
    and numbering.became(ids, placeholder.number, DeedId {
      book: deed.book,
      number: deed.position.number,
    })
    and deed.wording.size == draft.wording.size
    and every j in 0..draft.wording.size {
      numbering.is_filled_in(draft.wording[j], deed.wording[j], earlier, name, ids)
    }
}

// `slots` has the deeds on the receipt, and they're the ones that other transactions will cite.
spec fn Session.has_committed(self, name: Str, slots: [Deed?], receipt: Receipt) -> Bool {
  receipt.commit.deeds == numbering.kept(slots)
    and @ended.get(name) is some(ids)
    and ids == numbering.own_ids(slots)
}

spec fn are_registered_as(deeds: [Deed], ids: [DeedId], register: Register) -> Bool {
  deeds.size == ids.size and every k in 0..ids.size { register.deed(ids[k]) == deeds[k] }
}

// The register has the deeds of `slots` under this name. They have the date, and are what the
// transaction's drafts say, and those are sound.
spec fn Session.repeats(self, name: Str, date: Date?, register: Register, slots: [Deed?]) -> Bool {
  @has_sound_drafts(name, register)
    and register.commits.get(name) is some(ids)
    and numbering.are_committed(slots, register, @ended, name, @open[name].drafts, date, ids)
}

pub spec fn Session.has_sound_drafts(self, name: Str, register: Register) -> Bool {
  @open.get(name) is some(transaction)
    and numbering.are_sound(transaction.drafts, register, @ended, name)
}

pub spec fn Session.can_be_dated(self, name: Str, date: Date?, register: Register) -> Bool {
  @open.get(name) is some(transaction) and dating.suits(date, transaction.drafts, register, @ended)
}

spec fn Session.cites_rolled_back(self, name: Str) -> Bool {
  @open.get(name) is some(transaction) and any slot in transaction.drafts {
    slot is some(draft)
      and any phrase in draft.wording { phrase is :placeholder(cited) and @is_rolled_back(cited) }
  }
}
