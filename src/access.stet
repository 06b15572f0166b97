// Who may see and do what. Queries and mutations get their rows from these functions, and don't
// test the user themselves. What only a coordinator may do is an export that takes `Staff`.
import calls
import ./language { Language }
import ./state { State }

// ## What anyone may see

// In the order of their names.
pub fn languages(db: State) -> List<Language> {
  db.languages.all().values().sorted_by(language => language.name.lower_ascii())
}

pub fn language(db: State, code: Str) -> Language {
  db.languages.get(code) else fail calls.not_found("That language isn't on the list.")
}

// ## The team

// The codes of the languages that someone is assigned to.
pub fn languages_of(db: State, user_id: Str) -> List<Text> {
  db.assignments.all().under(user_id).keys().map(((_, code)) => code)
}
