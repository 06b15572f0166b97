// What the brief says that a version's status is, in terms of the saved rows alone. The queries
// claim that this is the status that they send. None of this runs.
part of state

pub spec fn State.true_status(self, id: Str, code: Str) -> Status {
  opaque
  version = @versions.row((id, code)) else return :missing
  if version.basis is not none and @is_doubted(id, code) { return :in_doubt }
  if version.basis is some(basis) and @versions.row((id, basis.language))?.number != basis.number {
    return :source_changed
  }

  is_current = any steps: Size { is_sound_for(self, id, code, steps) }
  if is_current { :current } else { :waiting }
}

pub spec fn State.is_doubted(self, id: Str, code: Str) -> Bool {
  any doubt_id: Text { @open_doubts.row((id, code, doubt_id)) is not none }
}

// Whether a version reaches the original within this many steps, and no translation on the way is
// in doubt, or has a source that has changed since it was translated.
spec fn is_sound_for(db: State, id: Str, code: Str, steps: Size) -> Bool {
  version = db.versions.row((id, code)) else return false
  basis = version.basis else return true
  steps > 0
    and not db.is_doubted(id, code)
    and db.versions.row((id, basis.language))?.number == basis.number
    and is_sound_for(db, id, basis.language, steps - 1)
}

// ## The chain agrees with it

proof fn chain_gives_true_status(db: State, id: Text, chain: Chain, code: Text) {
  require every other: Text { chain.versions.get(other) == db.versions.row((id, other)) }
  require every other: Text { chain.doubted.has(other) == db.is_doubted(id, other) }
  claim chain.status(code) == db.true_status(id, code)

  walks_agree(db, id, chain, code, chain.versions.size)
  prove every steps: Size {
    if is_sound_for(db, id, code, steps) { chain.status(code) == :current }
  } by {
    walks_agree(db, id, chain, code, steps)
  }
}

proof fn walks_agree(db: State, id: Text, chain: Chain, code: Text, steps: Size) {
  require every other: Text { chain.versions.get(other) == db.versions.row((id, other)) }
  require every other: Text { chain.doubted.has(other) == db.is_doubted(id, other) }
  claim chain.is_current(code, steps) == is_sound_for(db, id, code, steps)
  claim if chain.is_current(code, steps) { chain.status(code) == :current }

  status_is_exact(chain, code)
  if steps > 0 and chain.basis_of(code) is some(basis) {
    walks_agree(db, id, chain, basis.language, steps - 1)
  }
}

// ## Nothing that's current rests on a version whose source has changed

pub proof fn saving_flagged_flags_no_other(before: State, after: State, id: Text, saved: Text) {
  require after.versions.differs_only_at(before.versions, (id, saved)),
    has_no_new_doubt(before, after)
  claim every code: Text {
    if is_behind(before.versions, id, saved) and before.true_status(id, code) == :current {
      after.true_status(id, code) == :current
    }
  }

  if not is_behind(before.versions, id, saved) { return }
  prove every code: Text {
    every steps: Size {
      if is_sound_for(before, id, code, steps) { is_sound_for(after, id, code, steps) }
    }
  } by {
    walk_avoids_flagged(before, after, id, saved, code, steps)
  }
}

spec fn has_no_new_doubt(before: State, after: State) -> Bool {
  every key: DoubtKey {
    after.open_doubts.row(key) is none or before.open_doubts.row(key) is not none
  }
}

// Whether a version's own source has changed.
pub spec fn is_behind(versions: Versions, id: Str, code: Str) -> Bool {
  versions.row((id, code))?.basis is some(basis)
    and versions.row((id, basis.language))?.number != basis.number
}

proof fn walk_avoids_flagged(
  before: State,
  after: State,
  id: Text,
  saved: Text,
  code: Text,
  steps: Size,
) {
  require after.versions.differs_only_at(before.versions, (id, saved)),
    has_no_new_doubt(before, after)
  require is_behind(before.versions, id, saved)
  claim if is_sound_for(before, id, code, steps) { is_sound_for(after, id, code, steps) }

  if steps > 0 and before.versions.row((id, code))?.basis is some(basis) {
    walk_avoids_flagged(before, after, id, saved, basis.language, steps - 1)
  }
}
