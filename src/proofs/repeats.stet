// What a second run gets for a commit. The program never calls this, which is here for its claim.
part of session

// Commits a new transaction, lets anyone add any entries, and commits it again from the same point.
pub fn repeat_gets_same_deeds(
  session: Session,
  name: Str,
  date: Date?,
  register: Register,
  meanwhile: [Entry],
) -> Bool {
  require not register.commits.has(name)
  claim if succeeds { result }

  var first_run = copy session, second_run = copy session, later = copy register
  first = first_run.commit(name, date, register)
  later.apply(:commit(first.commit))
  entered = copy later
  for entry in meanwhile {
    invariant later.has_deeds_of(entered) and keeps_deeds(register.books, later.books)
    invariant later.commits.get(name) == entered.commits.get(name)

    later.apply(entry)
  }

  drafts = (session.open.get(name) else return false).drafts
  slots = numbering.number_drafts(register, session.ended, name, drafts, date) catch _ {
    return false
  }

  prove numbering.are_sound(drafts, later, session.ended, name)
  prove numbering.are_committed(
    slots,
    later,
    session.ended,
    name,
    drafts,
    date,
    later.commits[name],
  )

  second = second_run.commit(name, date, later) catch _ { return false }
  second.is_repeat
    and second.commit == first.commit
    and second_run.ended.get(name) == first_run.ended.get(name)
}
