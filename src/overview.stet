// The coordinators' view of every phrase in every language.
import fields
import server/backend { Staff }
import ../share/status { Status }
import ./access
import ./chain { Chain }
import ./language { Language }
import ./state { State }

// `statuses` has one for each of the overview's languages, in the same order.
pub data PhraseRow {
  id: Text,
  title: Text,
  text: Text,
  original: Text,
  is_posted: Bool,
  statuses: List<Status>,
  flagged: Int,
}

// The rows are oldest first.
pub data Overview { languages: List<Language>, rows: List<PhraseRow> }

export query of_phrases(staff: Staff, db: State) -> Overview {
  claim if succeeds {
    every row in result.rows {
      row.statuses == result.languages.map(it => db.true_status(row.id, it.code))
    }
  }

  languages = access.languages(db)
  rows = access.all_phrases(db, staff).map(((id, phrase)) => {
    chain = db.chain(id)
    statuses = languages.map(it => chain.status(it.code))
    PhraseRow {
      id,
      title: phrase.title,
      text: db.original_text(id, phrase),
      original: phrase.original,
      is_posted: phrase.is_posted,
      flagged: statuses.count(it => it.is_flagged()),
      statuses,
    }
  })

  Overview { languages, rows }
}

// The counts are of posted phrases. `holding_up` is how many versions in other languages are below
// one of this language's that's in doubt, or awaits another look.
pub data LanguageRow {
  language: Language,
  is_used: Bool,
  current: Int = 0,
  flagged: Int = 0,
  missing: Int = 0,
  holding_up: Int = 0,
}

pub LanguageRow is fields.Fields

export query of_languages(_: Staff, db: State) -> List<LanguageRow> {
  var rows =
    access.languages(db).map(it => LanguageRow { language: it, is_used: db.is_used(it.code) })
  for (id, _) in access.posted_phrases(db) {
    chain = db.chain(id)
    for edit row in rows { row.add(chain) }
  }

  rows
}

fn LanguageRow.add(edit self, chain: Chain) {
  status = chain.status(@language.code)
  if status == :current { @current += 1 }
  if status == :missing { @missing += 1 }
  if status.is_flagged() { @flagged += 1 }
  if status.is_translators_turn() { @holding_up += chain.downstream(@language.code).size }
}
