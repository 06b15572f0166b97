// What the brief says that a version's status is, in terms of the saved rows alone. The queries
// claim that this is the status that they send. None of this runs.
part of state

pub spec fn State.true_status(self, id: Str, code: Str) -> Status {
  opaque
  version = @versions.row((id, code)) else return :missing
  if version.basis is some(basis) and @versions.row((id, basis.language))?.number != basis.number {
    return :source_changed
  }

  is_current = any steps: Size { is_unchanged_for(@versions, id, code, steps) }
  if is_current { :current } else { :waiting }
}

// Whether a version reaches the original within this many steps, and no source on the way has
// changed since it was translated.
spec fn is_unchanged_for(versions: Versions, id: Str, code: Str, steps: Size) -> Bool {
  version = versions.row((id, code)) else return false
  basis = version.basis else return true
  steps > 0
    and versions.row((id, basis.language))?.number == basis.number
    and is_unchanged_for(versions, id, basis.language, steps - 1)
}

// ## The chain agrees with it

proof fn chain_gives_true_status(db: State, id: Text, chain: Chain, code: Text) {
  require every other: Text { chain.versions.get(other) == db.versions.row((id, other)) }
  claim chain.status(code) == db.true_status(id, code)

  walks_agree(db.versions, id, chain, code, chain.versions.size)
  prove every steps: Size {
    if is_unchanged_for(db.versions, id, code, steps) { chain.status(code) == :current }
  } by {
    walks_agree(db.versions, id, chain, code, steps)
  }
}

proof fn walks_agree(versions: Versions, id: Text, chain: Chain, code: Text, steps: Size) {
  require every other: Text { chain.versions.get(other) == versions.row((id, other)) }
  claim chain.is_current(code, steps) == is_unchanged_for(versions, id, code, steps)
  claim if chain.is_current(code, steps) { chain.status(code) == :current }

  status_is_exact(chain, code)
  if steps > 0 and chain.basis_of(code) is some(basis) {
    walks_agree(versions, id, chain, basis.language, steps - 1)
  }
}
