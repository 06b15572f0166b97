// All that a translator needs to put one phrase into one language.
import server/backend { User }
import ./access
import ./changes { Change }
import ./doubts { ShownDoubt }
import ./language { Language }
import ./shown { ShownVersion }
import ./starting_source { last_source }
import ./state { State }

// `sources` are the versions that they may work from, and `usual_source` is the one to start with.
// `downstream` names the languages that new words would flag. `doubts` has all the phrase's open
// ones.
pub data Workbench {
  id: Text,
  title: Text,
  language: Language,
  version: ShownVersion?,
  sources: List<ShownVersion>,
  usual_source: ShownVersion,
  changes: List<Change>,
  downstream: List<Text>,
  doubts: List<ShownDoubt>,
}

export query open(user: User, db: State, id: Text, code: Text) -> Workbench {
  claim if succeeds and result.version is some(own) { own.is_true(db, id, code, is_public: false) }
  claim if succeeds { changes.starts_with_own_source(result.changes, db, id, code) }

  // Work is marked against a source's number, so that has to come with the right words.
  claim if succeeds and db.is_valid() {
    result.usual_source.is_true(db, id, result.usual_source.language.code, is_public: false)
      and every it in result.sources { it.is_true(db, id, it.language.code, is_public: false) }
  }

  phrase = access.phrase_to_translate(db, user, id, code)
  (teammate, chain) = (access.teammate(db, user), db.chain(id))
  sources = shown.versions(db, chain).filter(it => chain.can_translate(code, it.language.code))
  usual = chain.basis_of(code)?.language
    else starting_source.choose(chain, phrase, last_source(db, teammate, user.id, code))
  Workbench {
    id,
    title: phrase.title,
    language: access.language(db, code),
    version: shown.version(db, chain, code),
    usual_source: sources.first_where(it => it.language.code == usual)
      else panic("their own source can be used again, and so can any for a new translation"),
    sources,
    changes: changes.above(db, teammate, id, chain, code),
    downstream: chain.downstream(code).map(it => access.language(db, it).name),
    doubts: doubts.of_phrase(user, db, id),
  }
}
