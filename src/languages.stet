// The list of languages, which anyone can read and coordinators keep.
import calls { Edit }
import unicode
import server/backend { Staff }
import ./access
import ./language { Label, Labels, Language }
import ./state { State }
import ./typing { check_has_ink, has_ink }

export query list(db: State) -> List<Language> by anyone { access.languages(db) }

// allow(mass-assignment): A coordinator chooses every part of a language.
export mutation add(_: Staff, edit db: State, language: Language) {
  if db.languages.get(language.code) is some(other) {
    fail calls.invalid("{other.name} already has that code.", field: "code")
  }

  _ = save(edit db, language)
}

// A language keeps its code, since its versions are filed under that.
// allow(mass-assignment): A coordinator may change every other part.
export mutation update(_: Staff, edit db: State, code: Text, change: Edit<Language>) -> Language {
  saved = access.language(db, code)
  save(edit db, Language { ..change.over(saved), code: saved.code })
}

export mutation remove(_: Staff, edit db: State, code: Text) {
  if db.is_used(code) {
    fail calls.invalid("There are phrases in that language, so it can't be removed.")
  }

  db.languages.remove(code)
  for key in db.assignments.all().keys() {
    if key.1 == code { db.assignments.remove(key) }
  }
}

// Returns the language as it was saved.
fn save(edit db: State, language: Language) -> Language {
  check_has_ink(language.name, "name")
  check_has_ink(language.own_name, "own_name")
  name = unicode.name_key(language.name)
  if access.languages(db)
      .any(it => it.code != language.code and unicode.name_key(it.name) == name) {
    fail calls.invalid("There's already a language with that name.", field: "name")
  }

  Labels { current, awaiting, missing } = language.labels
  labels = Labels {
    current: or_blank(current),
    awaiting: or_blank(awaiting),
    missing: or_blank(missing),
  }

  saved = Language { ..language, labels }
  db.languages.put(saved.code, saved)
  saved
}

// The board falls back on English for a label that's blank, so one that only looks it is made so.
fn or_blank(label: Label) -> Label {
  if has_ink(label) { label } else { "" }
}
