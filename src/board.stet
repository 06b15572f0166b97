// The notice board, where a visitor reads every posted phrase in one language.
import ./access
import ./language { Language }
import ./shown { ShownVersion }
import ./state { Phrase, State, Topic }

// `version` is none if it hasn't been translated. Unless it's current, `fallback` is one that is.
pub data Notice {
  key id: Text,
  title: Text,
  topic: Topic,
  version: ShownVersion?,
  fallback: ShownVersion?,
}

pub data Board { language: Language, notices: List<Notice> }

// What it offers as "Current in …" is current, and it's offered whenever the version isn't.
spec fn Notice.is_true(self, db: State, code: Str) -> Bool {
  status = db.true_status(@id, code)
  has_version = if @version is some(it) {
    it.is_true(db, @id, code, is_public: true)
  } else {
    status == :missing
  }

  has_version
    and db.phrases.row(@id)?.title == @title
    and if @fallback is some(it) {
      status != :current
        and it.status == :current
        and it.is_true(db, @id, it.language.code, is_public: true)
    } else {
      status == :current
    }
}

// Returns none while nothing is posted. Without a known `code`, it's in the language that the
// oldest notice was written in.
export query in_language(db: State, code: Text) -> Board? by anyone {
  claim if succeeds and result is some(board) and db.is_valid() {
    every it in board.notices {
      it.is_true(db, board.language.code) and db.phrases.row(it.id)?.is_posted == true
    }
  }

  // No posted phrase is left out.
  claim every id: Text {
    if succeeds and db.is_valid() and db.phrases.row(id)?.is_posted == true {
      result is some(board) and any it in board.notices { it.id == id }
    }
  }

  claim if succeeds and result is some(board) and db.languages.row(code) is some(chosen) {
    board.language == chosen
  }

  posted = access.posted_phrases(db)
  (_, oldest) = try posted.first()
  language = access.language(db, if db.languages.has(code) { code } else { oldest.original })
  notices = posted.map(((id, phrase)) => notice(db, id, phrase, language.code))
  prove every i in 0..posted.size { notices[i].id == posted[i].0 }
  Board { language, notices: notices.sorted_by(it => Int(it.topic)) }
}

fn notice(db: State, id: Str, phrase: Phrase, code: Str) -> Notice {
  claim if succeeds and db.is_valid() and db.phrases.row(id) == phrase {
    result.id == id and result.is_true(db, code)
  }

  chain = db.chain(id)

  // A reader is likelier to know a language that their translator worked from than the original's.
  nearest_current =
    copy (chain.upstream(code).first_where(it => chain.status(it) == :current) else phrase.original)
  Notice {
    id,
    title: phrase.title,
    topic: phrase.topic,
    version: shown.version(db, chain, code)?.for_visitors(),
    fallback: if chain.status(code) == :current {
      none
    } else {
      shown.version(db, chain, nearest_current)
    },
  }
}
