// Why saving a version, or deleting a phrase, leaves the rows valid. None of this runs.
part of state

// ## The history

proof fn saving_keeps_record(before: State, after: State, id: Text, code: Text, entry_id: Text) {
  require after.versions.differs_only_at(before.versions, (id, code))
  require after.versions.row((id, code)) is some(now)
    and now == revised(before.versions.row((id, code)), now.text, now.basis)
  require after.history.differs_only_at(before.history, (id, code, entry_id))
  require before.history.row((id, code, entry_id)) is none
  require recorded(after.history.row((id, code, entry_id))) == after.versions.row((id, code))
  claim if is_on_record(before.versions, before.history) {
    is_on_record(after.versions, after.history)
  }

  if not is_on_record(before.versions, before.history) { return }
  prove has_true_wordings(after.versions, after.history)
  prove has_wording(after.history, id, code, after.versions.row((id, code))?.number else 0)
  prove every i: Text {
    every c: Text {
      every n: Int {
        if has_wording(before.history, i, c, n) { has_wording(after.history, i, c, n) }
      }
    }
  }

  prove has_every_wording(after.versions, after.history)
}

// Whether `after` has all the versions and entries of `before`, apart from one phrase's.
spec fn is_without(before: State, after: State, deleted: Str) -> Bool {
  keeps_versions = every key: (Text, Text) {
    identical(
      after.versions.row(key),
      if key.0 == deleted { none } else { before.versions.row(key) },
    )
  }

  keeps_entries = every key: (Text, Text, Text) {
    identical(after.history.row(key), if key.0 == deleted { none } else { before.history.row(key) })
  }

  keeps_versions and keeps_entries
}

proof fn deleting_keeps_record(before: State, after: State, deleted: Str) {
  require is_without(before, after, deleted)
  claim if is_on_record(before.versions, before.history) {
    is_on_record(after.versions, after.history)
  }

  if not is_on_record(before.versions, before.history) { return }
  prove has_true_wordings(after.versions, after.history)
  prove every i: Text {
    every c: Text {
      every n: Int {
        if i != deleted and has_wording(before.history, i, c, n) {
          has_wording(after.history, i, c, n)
        }
      }
    }
  }

  prove has_every_wording(after.versions, after.history)
}

pub proof fn basis_is_in_history(db: State, id: Text, code: Text, basis: Basis) {
  require db.is_valid(), db.versions.row((id, code))?.basis == basis
  claim has_wording(db.history, id, basis.language, basis.number)

  prove has_every_wording(db.versions, db.history)
}

// ## The way back to the original

proof fn more_steps_lead_back(versions: Versions, id: Text, code: Text, steps: Int, more: Int) {
  require leads_back_in(versions, id, code, steps), steps <= more
  claim leads_back_in(versions, id, code, more) and leads_back(versions, id, code)

  prove leads_back_in(versions, id, code, Steps { count: steps }.count)

  if steps > 0 and versions.row((id, code))?.basis is some(basis) {
    more_steps_lead_back(versions, id, basis.language, steps - 1, more - 1)
  }
}

spec fn is_rooted_basis(versions: Versions, id: Str, basis: Basis?) -> Bool {
  source = basis else return true
  leads_back(versions, id, source.language)
}

proof fn saving_keeps_roots(before: Versions, after: Versions, id: Text, code: Text) {
  require after.differs_only_at(before, (id, code))
  claim if is_rooted(before)
      and after.row((id, code)) is some(saved)
      and is_rooted_basis(after, id, saved.basis) {
    is_rooted(after)
  }

  if after.row((id, code))?.basis is some(basis) {
    prove every steps: Steps {
      if is_rooted(before) and leads_back_in(after, id, basis.language, steps.count) {
        is_rooted(after)
      }
    } by {
      others_lead_back(before, after, (id, code), steps.count + 1)
    }
  } else if after.row((id, code)) is not none {
    others_lead_back(before, after, (id, code), 0)
  }
}

// If the one version that was saved leads back, then so does every other.
proof fn others_lead_back(before: Versions, after: Versions, saved: (Text, Text), steps: Int) {
  require after.differs_only_at(before, saved), leads_back_in(after, saved.0, saved.1, steps)
  claim if is_rooted(before) { is_rooted(after) }

  prove every id: Text {
    every code: Text {
      every earlier: Steps {
        if leads_back_in(before, id, code, earlier.count) { leads_back(after, id, code) }
      }
    }
  } by {
    way_is_rejoined(before, after, saved, steps, id, code, earlier.count)
    more_steps_lead_back(after, id, code, earlier.count + steps, earlier.count + steps)
  }
}

proof fn way_is_rejoined(
  before: Versions,
  after: Versions,
  saved: (Text, Text),
  steps: Int,
  id: Text,
  code: Text,
  earlier: Int,
) {
  require after.differs_only_at(before, saved), leads_back_in(after, saved.0, saved.1, steps)
  require leads_back_in(before, id, code, earlier)
  claim leads_back_in(after, id, code, earlier + steps)

  if (id, code) == saved {
    more_steps_lead_back(after, id, code, steps, earlier + steps)
  } else if earlier > 0 and before.row((id, code))?.basis is some(basis) {
    way_is_rejoined(before, after, saved, steps, id, basis.language, earlier - 1)
  }
}

// A source that passed the check for loops leads back, whatever is then saved in `saved`.
pub proof fn checked_source_leads_back(
  chain: Chain,
  after: Versions,
  id: Text,
  saved: Text,
  source: Text,
  steps: Size,
) {
  require every code: Text {
    code == saved or chain.versions.get(code) == after.row((id, code))
  }

  require chain.reaches_original(source, saved, steps)
  claim leads_back_in(after, id, source, steps) and leads_back(after, id, source)

  if steps > 0 and chain.basis_of(source) is some(basis) {
    checked_source_leads_back(chain, after, id, saved, basis.language, steps - 1)
  }

  more_steps_lead_back(after, id, source, steps, steps)
}

proof fn deleting_keeps_roots(before: State, after: State, deleted: Str) {
  require is_without(before, after, deleted)
  claim if is_rooted(before.versions) { is_rooted(after.versions) }

  prove every id: Text {
    every code: Text {
      every steps: Steps {
        if id != deleted and leads_back_in(before.versions, id, code, steps.count) {
          leads_back(after.versions, id, code)
        }
      }
    }
  } by {
    way_is_untouched(before.versions, after.versions, id, code, steps.count)
  }
}

proof fn way_is_untouched(before: Versions, after: Versions, id: Text, code: Text, steps: Int) {
  require every other: Text { identical(after.row((id, other)), before.row((id, other))) }
  require leads_back_in(before, id, code, steps)
  claim leads_back_in(after, id, code, steps)

  if steps > 0 and before.row((id, code))?.basis is some(basis) {
    way_is_untouched(before, after, id, basis.language, steps - 1)
  }
}
