// The coordinators' view of every phrase in every language.
import fields
import server/backend { Staff }
import ./access
import ./chain { Status }
import ./language { Language }
import ./state { State }

// `statuses` has one for each of the overview's languages, in the same order.
pub data PhraseRow {
  id: Text,
  title: Text,
  text: Text,
  original: Text,
  is_posted: Bool,
  statuses: List<Status>,
  flagged: Int,
}

pub PhraseRow is fields.Fields

// The rows are oldest first.
pub data Overview { languages: List<Language>, rows: List<PhraseRow> }

export query of_phrases(staff: Staff, db: State) -> Overview {
  languages = access.languages(db)
  rows = access.all_phrases(db, staff).map(((id, phrase)) => {
    chain = db.chain(id)
    statuses = languages.map(it => chain.status(it.code))
    PhraseRow {
      id,
      title: phrase.title,
      text: db.original_text(id, phrase),
      original: phrase.original,
      is_posted: phrase.is_posted,
      flagged: statuses.count(it => it is :source_changed | :waiting),
      statuses,
    }
  })

  Overview { languages, rows }
}
