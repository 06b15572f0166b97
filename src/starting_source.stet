// Which source a new translation starts from, on the workbench and on its card on the desk.
import ./access { Teammate }
import ./chain { Chain }
import ./state { Entry, Phrase, State }

// `last` is the translator's `last_source`, which a desk finds once for all of its cards.
pub fn choose(chain: Chain, phrase: Phrase, last: Text?) -> Text {
  if last is some(code) and chain.versions.has(code) { code } else { phrase.original }
}

// The language that someone last worked from on the workbench, which they can evidently read.
pub fn last_source(db: State, teammate: Teammate, user_id: Str, code: Str) -> Text? {
  claim if db.last_sources.row((user_id, code)) is some(saved) { result == saved }

  if db.last_sources.get((user_id, code)) is some(saved) { return saved }

  // Work from before that table is only in the history.
  last_source_in(teammate.phrase_ids(db).flat_map(id => teammate.entries(db, id, code)), user_id)
}

fn last_source_in(entries: [(Text, Entry)], user_id: Str) -> Text? {
  own = entries.filter(((_, entry)) => {
    entry.author_id == user_id and entry.version.basis is not none and entry.put_back is none
  })

  (_, latest) = try own.max_by(((entry_id, _)) => entry_id)
  latest.version.basis?.language
}
