// The rules that every change has to follow, whichever mutation makes it. If one is broken, nothing
// is saved. Mutations check first, so that they can refuse in words of their own.
part of state

pub State is saved_state.Stored {
  keeps_members = true
  keeps_jobs = true
  staff_role = Role.coordinator.rank()  // The lowest rank for an export that takes `Staff`.

  fn rules(before: State, after: State, edit tx: Tx) {
    kept_names = tx.keeps_rule(
      "only a coordinator sets someone else's name",
      is_coordinator(tx) or after.names.all_changes(before.names, (id, _, _) => id == tx.user_id),
    )
    proved require kept_names

    kept_lists = tx.keeps_rule(
      "only a coordinator changes languages, assignments or phrases",
      is_coordinator(tx) or has_same_lists(before, after),
    )
    proved require kept_lists

    kept_originals =
      tx.keeps_rule("a phrase keeps its original language", keeps_originals(before, after))
    proved require kept_originals

    kept_posted = tx.keeps_rule("a posted phrase isn't deleted", keeps_posted(before, after))
    proved require kept_posted

    kept_writers = tx.keeps_rule(
      "a coordinator writes the original, and translators their own languages",
      is_by_right_writer(before, after, tx),
    )
    proved require kept_writers

    kept_sources = tx.keeps_rule(
      "only a translator sets their own last source",
      has_own_sources(before, after, tx),
    )
    proved require kept_sources

    kept_numbers = tx.keeps_rule(
      "each new wording takes the next number, for as long as its phrase lasts",
      is_numbered(before, after),
    )
    proved require kept_numbers

    kept_ink = tx.keeps_rule("a saved wording has something to see", is_inked(before, after))
    proved require kept_ink

    kept_checks = tx.keeps_rule(
      "a check never moves a version from a latest wording to an outdated one",
      keeps_checks(before, after),
    )
    proved require kept_checks

    kept_record =
      tx.keeps_rule("every change to a version is in the history", is_recorded(before, after))
    proved require kept_record

    kept_entries = tx.keeps_rule(
      "a new entry holds the version that was saved, who saved it and when",
      has_true_entries(before, after, tx, private_rows.read_as(team)),
    )
    proved require kept_entries

    kept_history = tx.keeps_rule("the history is never rewritten", keeps_history(before, after))
    proved require kept_history

    kept_raisings = tx.keeps_rule(
      "a new doubt is a teammate's, and holds the version, a reason, who raised it and when",
      has_true_raisings(before, after, tx, private_rows.read_as(team)),
    )
    proved require kept_raisings

    kept_doubts = tx.keeps_rule(
      "a doubt is never rewritten, and closes once",
      keeps_doubts(before, after, private_rows.read_as(team)),
    )
    proved require kept_doubts

    kept_closings = tx.keeps_rule(
      "a doubt is closed by someone who may, and says how, who and when",
      has_true_closings(before, after, tx, private_rows.read_as(team)),
    )
    proved require kept_closings

    // No proof was found for this as a rule, so each mutation that closes a doubt claims it.
    tx.guard_rule(
      "a doubt that's dismissed, or found still right, has an answer",
      has_needed_answers(before, after, private_rows.read_as(team)),
    )

    kept_clearings = tx.keeps_rule(
      "only its raiser clears a doubt, once it's closed",
      has_true_clearings(before, after, tx, private_rows.read_as(team)),
    )
    proved require kept_clearings

    if not tx.skips_proof {
      proved require if before.is_valid() { after.is_valid() }
    }
  }

  fn invariants(before: State, after: State, edit checks: saved_state.Checks) {
    checks.guard_rule("a language is filed under its own code", has_own_codes(before, after))
    checks.guard_rule(
      "a version's phrase and language exist",
      is_filed(before, after) and keeps_used_languages(before, after),
    )
    checks.guard_rule("an assignment's language exists", has_real_assignments(before, after))
    checks.guard_rule(
      "a phrase has its original, and leaves no version behind",
      has_whole_phrases(before, after),
    )
    checks.guard_rule(
      "a translation is marked against a wording that has existed",
      has_real_bases(before, after),
    )
    checks.guard_rule("every translation leads back to the original", has_no_loop(before, after))
    checks.guard_rule(
      "a version's history has each of its wordings in turn, and ends with it",
      has_whole_histories(before, after, private_rows.read_as(team)),
    )
    checks.guard_rule("a doubt's version exists", has_doubted_versions(before, after))
    checks.guard_rule(
      "just the open doubts are listed as open",
      lists_open_doubts(before, after, private_rows.read_as(team)),
    )
    checks.guard_rule(
      "a person has at most one open doubt about a version",
      has_one_doubt_each(before, after, private_rows.read_as(team)),
    )
  }
}

// ## Who may change what

fn is_coordinator(tx: Tx) -> Bool { tx.role >= Role.coordinator.rank() }

fn has_same_lists(before: State, after: State) -> Bool {
  // A new table won't compile until it's listed here.
  State {
    languages,
    assignments,
    phrases,
    names: _,
    versions: _,
    history: _,
    doubts: _,
    open_doubts: _,
    last_sources: _,
  } = after

  languages.all_changes(before.languages, (_, _, _) => false)
    and assignments.all_changes(before.assignments, (_, _, _) => false)
    and phrases.all_changes(before.phrases, (_, _, _) => false)
}

fn is_by_right_writer(before: State, after: State, tx: Tx) -> Bool {
  after.versions.all_changes(before.versions, ((id, code), _, version) => {
    if version is none { is_coordinator(tx) } else { may_write(after, tx, id, code) }
  })
}

fn may_write(db: State, tx: Tx, id: Str, code: Str) -> Bool {
  if db.phrases.get(id)?.original == code { return is_coordinator(tx) }
  db.assignments.has((tx.user_id, code))
}

fn has_own_sources(before: State, after: State, tx: Tx) -> Bool {
  after.last_sources.all_changes(before.last_sources, ((user_id, code), _, _) => {
    user_id == tx.user_id and after.assignments.has((user_id, code))
  })
}

// ## How a phrase changes

// Otherwise a translator could come to write the original, or a coordinator a translation.
fn keeps_originals(before: State, after: State) -> Bool {
  after.phrases.all_changes(before.phrases, (_, was, now) => {
    was is none or now is none or was?.original == now?.original
  })
}

fn keeps_posted(before: State, after: State) -> Bool {
  after.phrases.all_changes(
    before.phrases,
    (_, was, now) => now is not none or was?.is_posted != true,
  )
}

// ## How a version changes

// Every status rests on this, since it's by the number that a changed source is known.
fn is_numbered(before: State, after: State) -> Bool {
  after.versions.all_changes(before.versions, ((id, _), old_version, new_version) => {
    was = old_version else return new_version?.number == 1
    now = new_version else return not after.phrases.has(id)
    if now.text == was.text { now.number == was.number } else { now.number == was.number + 1 }
  })
}

fn is_inked(before: State, after: State) -> Bool {
  after.versions.all_changes(before.versions, (_, _, version) => {
    saved = version else return true
    has_ink(saved.text)
  })
}

// A check is a save of a translation that keeps its words.
fn keeps_checks(before: State, after: State) -> Bool {
  after.versions.all_changes(before.versions, ((id, _), was, now) => {
    old_basis = was?.basis else return true
    new_basis = now?.basis else return true
    now?.text != was?.text
      or not is_latest(before, id, old_basis)
      or is_latest(after, id, new_basis)
  })
}

fn is_latest(db: State, id: Str, basis: Basis) -> Bool {
  db.versions.get((id, basis.language))?.number == basis.number
}

fn is_recorded(before: State, after: State) -> Bool {
  after.versions.all_changes(before.versions, ((id, code), _, version) => {
    version is none
      or after.history.count_under((id, code)) > before.history.count_under((id, code))
  })
}

fn has_true_entries(before: State, after: State, tx: Tx, reader: Reader) -> Bool {
  after.history.all_changes(before.history, ((id, code, _), _, new_entry) => {
    stored = new_entry else return true
    stored.read(reader) is some(entry)
      and after.versions.get((id, code)) == entry.version
      and entry.author_id == tx.user_id
      and entry.at == tx.now
  })
}

fn keeps_history(before: State, after: State) -> Bool {
  after.history.all_changes(before.history, ((id, _, _), old_entry, _) => {
    old_entry is none or not after.phrases.has(id)
  })
}

// ## How the tables agree

fn has_own_codes(before: State, after: State) -> Bool {
  after.languages.all_changes(before.languages, (code, _, language) => {
    language is none or language?.code == code
  })
}

fn has_real_assignments(before: State, after: State) -> Bool {
  after.assignments.all_changes(before.assignments, ((_, code), _, assignment) => {
    assignment is none or after.languages.has(code)
  })
    and after.languages.all_changes(before.languages, (code, _, language) => {
      language is not none or after.assignments.all().keys().all(key => key.1 != code)
    })
}

fn is_filed(before: State, after: State) -> Bool {
  after.versions.all_changes(before.versions, ((id, code), _, version) => {
    version is none or (after.phrases.has(id) and after.languages.has(code))
  })
}

fn keeps_used_languages(before: State, after: State) -> Bool {
  after.languages.all_changes(before.languages, (code, _, language) => {
    language is not none or not after.is_used(code)
  })
}

fn has_whole_phrases(before: State, after: State) -> Bool {
  after.phrases.all_changes(before.phrases, (id, _, phrase) => {
    saved = phrase else return after.versions.count_under(id) == 0
    after.versions.get((id, saved.original)) is some(original) and original.basis is none
  })
}

fn has_real_bases(before: State, after: State) -> Bool {
  after.versions.all_changes(before.versions, ((id, code), _, version) => {
    saved = version else return true
    basis = saved.basis else return after.phrases.get(id)?.original == code
    after.versions.get((id, basis.language)) is some(source) and 1 <= basis.number <= source.number
  })
}

fn has_no_loop(before: State, after: State) -> Bool {
  after.versions.all_changes(before.versions, ((id, code), _, version) => {
    basis = version?.basis else return true
    after.chain(id).can_translate(code, basis.language)
  })
}

fn has_whole_histories(before: State, after: State, reader: Reader) -> Bool {
  after.versions.all_changes(before.versions, ((id, code), _, version) => {
    var replayed: Version? = none
    for stored in after.history.all().under((id, code)).values() {
      saved = stored.read(reader)?.version else return false
      replayed = revised(replayed, saved.text, saved.basis)
      if replayed != saved { return false }
    }

    replayed == version
  })
}
