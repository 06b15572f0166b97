// What a translator is shown of the corrections that have flagged their version.
import ./access { Teammate }
import ./account
import ./chain { Basis, Chain }
import ./language { Language }
import ./state { State }

// A source as it was when it was last translated, and as it is now. It may have been corrected
// several times between the two. `awaited_in` names the language that has yet to take it in.
pub data Change {
  language: Language,
  before: Text,
  after: Text,
  awaited_in: Text,
  corrections: List<Correction>,
}

pub data Correction { author: Text, at: Moment, note: Text }

// Every change between a version and the original that hasn't come down to it, nearest first.
pub fn above(db: State, teammate: Teammate, id: Str, chain: Chain, code: Str) -> List<Change> {
  var found = List<Change>()
  for translation in [Text(code)] + chain.upstream(code) {
    if chain.basis_of(translation) is some(basis) and not chain.is_latest(basis) {
      found.push(since(db, teammate, id, basis, translation))
    }
  }

  found
}

fn since(db: State, teammate: Teammate, id: Str, basis: Basis, translation: Str) -> Change {
  entries = teammate.entries(db, id, basis.language).map(((_, entry)) => entry)
  seen = entries.first_where(it => it.version.number == basis.number)
    else panic("the history has every wording")
  Change {
    language: access.language(db, basis.language),
    before: seen.version.text,
    after: entries[entries.size - 1].version.text,
    awaited_in: access.language(db, translation).name,
    corrections: entries.filter(it => it.version.number > basis.number).map(it => Correction {
      author: account.name_of(db, it.author_id),
      at: it.at,
      note: it.note,
    }),
  }
}
