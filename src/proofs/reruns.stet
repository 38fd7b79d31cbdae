// What a second run of a script can do. The program never calls this, which is here for its claim.
part of decision

// Decides a statement and saves its entry, lets anyone add any entries, and decides it again.
pub fn second_try_enters_nothing(
  request: Request,
  fingerprint: Str,
  take register: Register,
  take first_session: Session,
  meanwhile: [Entry],
  take second_session: Session,
) -> Bool {
  claim if succeeds { result }

  first = decide(request, fingerprint, register, edit first_session)
  if first.entry is some(entry) { register.apply(entry) }
  for entry in meanwhile {
    invariant if first.is_refusal {
      register.refusals.has(fingerprint)
    } else {
      is_done(request, register)
    }

    register.apply(entry)
  }

  second = decide(request, fingerprint, register, edit second_session)
  (second.entry is none or second.entry is some(:refusal(_)))
    and (second.is_refusal or not first.is_refusal)
}
