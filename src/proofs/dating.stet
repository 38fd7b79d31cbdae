// Why checking the numbered deeds comes to the same as checking their drafts.
part of dating

pub proof fn deeds_stand_for_drafts(
  register: Register,
  outcomes: Outcomes,
  transaction: Str,
  drafts: [Draft?],
  date: Date?,
  deeds: [Deed?],
) {
  require have_sizes(drafts, deeds), are_dated(deeds, date)
  require has_wordings(drafts, deeds, outcomes, transaction), not outcomes.has(transaction)
  require every slot in own_ids(deeds) {
    if slot is some(id) { register.deed(id) is none }
  }

  claim are_in_order(register, deeds) == suits(date, drafts, register, outcomes)

  prove every i in 0..drafts.size {
    if drafts[i] is some(draft) and deeds[i] is some(deed) {
      every j in 0..draft.wording.size {
        (deed.wording[j] is :citation(id) and is_later(register, id, date))
          == (cited_deed(draft.wording[j], outcomes) is some(cited)
            and is_later(register, cited, date))
      }
    }
  }
}
