// All that a translator needs to put one phrase into one language.
import server/backend { User }
import ./access { Teammate }
import ./changes { Change }
import ./doubts { ShownDoubt }
import ./language { Language }
import ./shown { ShownVersion }
import ./state { Entry, State }

// `sources` are the versions that they may work from, and `usual_source` is the one to start with.
// `downstream` names the languages that new words would flag. `doubts` has all the phrase's open
// ones.
pub data Workbench {
  id: Text,
  title: Text,
  language: Language,
  version: ShownVersion?,
  sources: List<ShownVersion>,
  usual_source: ShownVersion,
  changes: List<Change>,
  downstream: List<Text>,
  doubts: List<ShownDoubt>,
}

export query open(user: User, db: State, id: Text, code: Text) -> Workbench {
  claim if succeeds and result.version is some(own) { own.is_true(db, id, code, is_public: false) }
  claim if succeeds { changes.starts_with_own_source(result.changes, db, id, code) }

  // Work is marked against a source's number, so that has to come with the right words.
  claim if succeeds and db.is_valid() {
    result.usual_source.is_true(db, id, result.usual_source.language.code, is_public: false)
      and every it in result.sources { it.is_true(db, id, it.language.code, is_public: false) }
  }

  phrase = access.phrase_to_translate(db, user, id, code)
  (teammate, chain) = (access.teammate(db, user), db.chain(id))
  sources = shown.versions(db, chain).filter(it => chain.can_translate(code, it.language.code))
  usual = chain.basis_of(code)?.language
    else last_source(db, teammate, user.id, code)
    else phrase.original
  Workbench {
    id,
    title: phrase.title,
    language: access.language(db, code),
    version: shown.version(db, chain, code),
    usual_source: sources.first_where(it => it.language.code == usual) else sources[0],
    sources,
    changes: changes.above(db, teammate, id, chain, code),
    downstream: chain.downstream(code).map(it => access.language(db, it).name),
    doubts: doubts.of_phrase(user, db, id),
  }
}

// The language that someone last worked from on the workbench, which they can evidently read.
pub fn last_source(db: State, teammate: Teammate, user_id: Str, code: Str) -> Text? {
  claim if db.last_sources.row((user_id, code)) is some(saved) { result == saved }

  if db.last_sources.get((user_id, code)) is some(saved) { return saved }

  // Work from before that table is only in the history.
  last_source_in(teammate.phrase_ids(db).flat_map(id => teammate.entries(db, id, code)), user_id)
}

fn last_source_in(entries: [(Text, Entry)], user_id: Str) -> Text? {
  own = entries.filter(((_, entry)) => {
    entry.author_id == user_id and entry.version.basis is not none and entry.put_back is none
  })

  (_, latest) = try own.max_by(((entry_id, _)) => entry_id)
  latest.version.basis?.language
}
