// The start of the sample notices, which are only for a center that has no phrase at all. The page
// has their words, and enters the rest by the same calls as anyone's work.
import calls
import server/backend { Staff, Tx }
import ./language { Language }
import ./languages
import ./people
import ./phrases { Details }
import ./state { State }

export query are_offered(_: Staff, db: State) -> Bool {
  claim succeeds and result == every id: Text { db.phrases.row(id) is none }

  db.phrases.size() == 0
}

// Lists any of the `needed` languages that are missing, assigns the coordinator to them all, and
// adds the first phrase, whose id it returns. That's one change, so a late press leaves nothing
// behind, and only one of two presses goes on.
// allow(mass-assignment): A coordinator chooses every part of a language.
export mutation begin(
  staff: Staff,
  edit db: State,
  edit tx: Tx,
  needed: List<Language>,
  first: Details,
  code: Text,
) -> Text {
  claim if succeeds {
    every id: Text { (old db).phrases.row(id) is none }
  }

  if not are_offered(staff, db) {
    fail calls.invalid("No samples were loaded, because this center already has a phrase.")
  }

  for language in needed {
    if not db.languages.has(language.code) { languages.add(staff, edit db, language) }
    people.assign(staff, edit db, edit tx, staff.id, language.code)
  }

  phrases.add(staff, edit db, edit tx, first, code)
}
