// The rules that every change has to follow, whichever mutation makes it. If one is broken, nothing
// is saved. Mutations check first, so that they can refuse in words of their own.
part of state

fn is_coordinator(tx: Tx) -> Bool { tx.role >= Role.coordinator.rank() }

fn check_who_changed_what(before: State, after: State, edit tx: Tx) {
  // A new table won't compile until it's listed here.
  State { names, languages, assignments, phrases, versions, history: _ } = after

  only_own_name = names.all_changes(before.names, (user_id, _, _) => user_id == tx.user_id)
  tx.guard_rule("only a coordinator sets someone else's name", only_own_name or is_coordinator(tx))

  same_languages = languages.all_changes(before.languages, (_, _, _) => false)
  tx.guard_rule("only a coordinator changes the languages", same_languages or is_coordinator(tx))

  same_assignments = assignments.all_changes(before.assignments, (_, _, _) => false)
  tx.guard_rule("only a coordinator assigns languages", same_assignments or is_coordinator(tx))

  same_phrases = phrases.all_changes(before.phrases, (_, _, _) => false)
  tx.guard_rule("only a coordinator changes the phrases", same_phrases or is_coordinator(tx))

  only_own_languages = versions.all_changes(before.versions, ((id, code), _, version) => {
    if version is none or phrases.get(id)?.original == code { return is_coordinator(tx) }
    assignments.has((tx.user_id, code))
  })

  tx.guard_rule(
    "a coordinator writes the original, and translators their own languages",
    only_own_languages,
  )
}

fn check_how_versions_changed(before: State, after: State, edit tx: Tx) {
  State { phrases, versions, history, .. } = after

  // Every status rests on this, since it's by the number that a changed source is known.
  is_numbered = versions.all_changes(before.versions, ((id, _), old_version, new_version) => {
    match (old_version, new_version) {
      (some(was), some(now)) =>
        now.number == was.number + (if now.text == was.text { 0 } else { 1 })
      (none, some(_)) => true
      (_, none) => not phrases.has(id)
    }
  })

  tx.guard_rule(
    "each new wording takes the next number, for as long as its phrase lasts",
    is_numbered,
  )

  is_recorded = versions.all_changes(before.versions, ((id, code), _, version) => {
    version is none or history.count_under((id, code)) > before.history.count_under((id, code))
  })

  tx.guard_rule("every change to a version is in the history", is_recorded)

  is_history_kept = history.all_changes(before.history, ((id, _, _), old_entry, _) => {
    old_entry is none or not phrases.has(id)
  })

  tx.guard_rule("the history is never rewritten", is_history_kept)
}

fn check_chains(before: State, after: State, edit checks: saved_state.Checks) {
  State { languages, phrases, versions, .. } = after

  is_filed = versions.all_changes(before.versions, ((id, code), _, version) => {
    version is none or (phrases.has(id) and languages.has(code))
  })

  keeps_languages = languages.all_changes(before.languages, (code, _, language) => {
    language is not none or not after.is_used(code)
  })

  checks.guard_rule("a version's phrase and language exist", is_filed and keeps_languages)

  is_whole = phrases.all_changes(before.phrases, (id, _, phrase) => {
    if phrase is some(saved) {
      versions.has((id, saved.original))
    } else {
      versions.count_under(id) == 0
    }
  })

  checks.guard_rule("a phrase has its original, and leaves no version behind", is_whole)

  has_real_basis = versions.all_changes(before.versions, ((id, code), _, version) => {
    saved = version else return true
    basis = saved.basis else return phrases.get(id)?.original == code
    versions.get((id, basis.language)) is some(source) and 1 <= basis.number <= source.number
  })

  checks.guard_rule("a translation is marked against a wording that has existed", has_real_basis)

  has_no_loop = versions.all_changes(before.versions, ((id, code), _, version) => {
    basis = version?.basis else return true
    after.chain(id).can_translate(code, basis.language)
  })

  checks.guard_rule("every translation leads back to the original", has_no_loop)
}
