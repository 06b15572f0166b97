// The list of languages, which anyone can read and coordinators keep.
import calls { Edit }
import unicode
import server/backend { Staff }
import ./access
import ./language { Language }
import ./state { State }

export query list(db: State) -> List<Language> by anyone { access.languages(db) }

// allow(mass-assignment): A coordinator chooses every part of a language.
export mutation add(_: Staff, edit db: State, language: Language) {
  if db.languages.get(language.code) is some(other) {
    fail calls.invalid("{other.name} already has that code.", field: "code")
  }

  save(edit db, language)
}

// A language keeps its code, since its versions are filed under that.
// allow(mass-assignment): A coordinator may change every other part.
export mutation update(_: Staff, edit db: State, code: Text, change: Edit<Language>) -> Language {
  saved = access.language(db, code)
  language = Language { ..change.over(saved), code: saved.code }
  save(edit db, language)
  language
}

export mutation remove(_: Staff, edit db: State, code: Text) {
  if db.is_used(code) {
    fail calls.invalid("There are phrases in that language, so it can't be removed.")
  }

  db.languages.remove(code)
  for key in db.assignments.all().keys() {
    if key.1 == code { db.assignments.remove(key) }
  }
}

pub fn save(edit db: State, language: Language) {
  name = unicode.name_key(language.name)
  if access.languages(db)
      .any(it => it.code != language.code and unicode.name_key(it.name) == name) {
    fail calls.invalid("There's already a language with that name.", field: "name")
  }

  db.languages.put(language.code, language)
}
