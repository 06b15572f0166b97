// What the brief says that a version's status is, in terms of the saved rows alone. The queries
// claim that this is the status that they send. None of this runs.
part of state

pub spec fn State.true_status(self, id: Str, code: Str) -> Status {
  opaque
  version = @versions.row((id, code)) else return :missing
  if version.basis is some(basis) and @versions.row((id, basis.language))?.number != basis.number {
    return :source_changed
  }

  is_current = any steps: Size { is_unchanged_for(@versions, id, code, steps) }
  if is_current { :current } else { :waiting }
}

// Whether a version reaches the original within this many steps, and no source on the way has
// changed since it was translated.
spec fn is_unchanged_for(versions: Versions, id: Str, code: Str, steps: Size) -> Bool {
  version = versions.row((id, code)) else return false
  basis = version.basis else return true
  steps > 0
    and versions.row((id, basis.language))?.number == basis.number
    and is_unchanged_for(versions, id, basis.language, steps - 1)
}

// ## The chain agrees with it

proof fn chain_gives_true_status(db: State, id: Text, chain: Chain, code: Text) {
  require every other: Text { chain.versions.get(other) == db.versions.row((id, other)) }
  claim chain.status(code) == db.true_status(id, code)

  walks_agree(db.versions, id, chain, code, chain.versions.size)
  prove every steps: Size {
    if is_unchanged_for(db.versions, id, code, steps) { chain.status(code) == :current }
  } by {
    walks_agree(db.versions, id, chain, code, steps)
  }
}

proof fn walks_agree(versions: Versions, id: Text, chain: Chain, code: Text, steps: Size) {
  require every other: Text { chain.versions.get(other) == versions.row((id, other)) }
  claim chain.is_current(code, steps) == is_unchanged_for(versions, id, code, steps)
  claim if chain.is_current(code, steps) { chain.status(code) == :current }

  status_is_exact(chain, code)
  if steps > 0 and chain.basis_of(code) is some(basis) {
    walks_agree(versions, id, chain, basis.language, steps - 1)
  }
}

// ## Nothing that's current rests on a version whose source has changed

pub proof fn saving_flagged_flags_no_other(before: State, after: State, id: Text, saved: Text) {
  require after.versions.differs_only_at(before.versions, (id, saved))
  claim every code: Text {
    if is_behind(before.versions, id, saved) and before.true_status(id, code) == :current {
      after.true_status(id, code) == :current
    }
  }

  if not is_behind(before.versions, id, saved) { return }
  prove every code: Text {
    every steps: Size {
      if is_unchanged_for(before.versions, id, code, steps) {
        is_unchanged_for(after.versions, id, code, steps)
      }
    }
  } by {
    walk_avoids_flagged(before.versions, after.versions, id, saved, code, steps)
  }
}

spec fn is_behind(versions: Versions, id: Str, code: Str) -> Bool {
  versions.row((id, code))?.basis is some(basis)
    and versions.row((id, basis.language))?.number != basis.number
}

proof fn walk_avoids_flagged(
  before: Versions,
  after: Versions,
  id: Text,
  saved: Text,
  code: Text,
  steps: Size,
) {
  require after.differs_only_at(before, (id, saved)), is_behind(before, id, saved)
  claim if is_unchanged_for(before, id, code, steps) { is_unchanged_for(after, id, code, steps) }

  if steps > 0 and before.row((id, code))?.basis is some(basis) {
    walk_avoids_flagged(before, after, id, saved, basis.language, steps - 1)
  }
}
