// The notice board, where a visitor reads every posted phrase in one language.
import ./access
import ./language { Language }
import ./shown { ShownVersion }
import ./state { Phrase, State, Topic }

// `version` is none if it hasn't been translated. Unless it's current, `fallback` is one that is.
pub data Notice {
  key id: Text,
  title: Text,
  topic: Topic,
  version: ShownVersion?,
  fallback: ShownVersion?,
}

pub data Board { language: Language, notices: List<Notice> }

// Returns none while nothing is posted. Without a known `code`, it's in the language that the
// oldest notice was written in.
export query in_language(db: State, code: Text) -> Board? by anyone {
  posted = access.posted_phrases(db)
  (_, oldest) = try posted.first()
  language = access.language(db, if db.languages.has(code) { code } else { oldest.original })
  notices = posted.map(((id, phrase)) => notice(db, id, phrase, language.code))
  Board { language, notices: notices.sorted_by(it => Int(it.topic)) }
}

fn notice(db: State, id: Str, phrase: Phrase, code: Str) -> Notice {
  chain = db.chain(id)

  // A reader is likelier to know a language that their translator worked from than the original's.
  nearest_current =
    copy (chain.upstream(code).first_where(it => chain.status(it) == :current) else phrase.original)
  Notice {
    id,
    title: phrase.title,
    topic: phrase.topic,
    version: shown.version(db, chain, code),
    fallback: if chain.status(code) == :current {
      none
    } else {
      shown.version(db, chain, nearest_current)
    },
  }
}
