// What a translator is shown of the corrections that have flagged their version.
import ./access { Teammate }
import ./account
import ./chain { Basis, Chain }
import ./language { Language }
import ./state { State }

// A source as it was when it was last translated, and as it is now. It may have been corrected
// several times between the two. `awaited_in` names the language that has yet to take it in.
pub data Change {
  language: Language,
  before: Text,
  after: Text,
  awaited_in: Text,
  corrections: List<Correction>,
}

pub data Correction { author: Text, at: Moment, note: Text }

// Whether this goes from the wording that `basis` names to the words that are saved now.
spec fn Change.is_since(self, db: State, id: Str, basis: Basis) -> Bool {
  db.languages.row(basis.language) == @language
    and db.versions.row((id, basis.language))?.text == @after
    and any entry_id: Text {
      state.recorded(db.history.row((id, basis.language, entry_id))) is some(seen)
        and seen.number == basis.number
        and seen.text == @before
    }
}

// If a version's own source has changed, then that's the first of these.
pub spec fn starts_with_own_source(changes: [Change], db: State, id: Str, code: Str) -> Bool {
  if not state.is_behind(db.versions, id, code) { return true }
  db.versions.row((id, code))?.basis is some(basis)
    and changes.size > 0
    and changes[0].is_since(db, id, basis)
}

// Every change between a version and the original that hasn't come down to it, nearest first.
pub fn above(db: State, teammate: Teammate, id: Str, chain: Chain, code: Str) -> List<Change> {
  claim if succeeds and chain.basis_of(code) is some(own) and not chain.is_latest(own) {
    result.size > 0 and result[0].is_since(db, id, own)
  }

  var found = List<Change>()
  for done, translation in [Text(code)] + chain.upstream(code) {
    invariant if done > 0 and chain.basis_of(code) is some(own) and not chain.is_latest(own) {
      found.size > 0 and found[0].is_since(db, id, own)
    }

    if chain.basis_of(translation) is some(basis) and not chain.is_latest(basis) {
      found.push(since(db, teammate, id, basis, translation))
    }
  }

  found
}

fn since(db: State, teammate: Teammate, id: Str, basis: Basis, translation: Str) -> Change {
  claim if succeeds { result.is_since(db, id, basis) }

  entries = teammate.entries(db, id, basis.language).map(((_, entry)) => entry)

  // This shows that the panic below can't happen.
  prove if db.is_valid() and db.versions.row((id, translation))?.basis == basis {
    any it in entries { it.version.number == basis.number }
  } by {
    state.basis_is_in_history(db, id, translation, basis)
  }

  seen = entries.first_where(it => it.version.number == basis.number)
    else panic("the history has every wording")
  Change {
    language: access.language(db, basis.language),
    before: seen.version.text,
    after: db.versions.get((id, basis.language))?.text
      else panic("a source lasts as long as its phrase"),
    awaited_in: access.language(db, translation).name,
    corrections: entries.filter(it => it.version.number > basis.number).map(it => Correction {
      author: account.name_of(db, it.author_id),
      at: it.at,
      note: it.note,
    }),
  }
}
