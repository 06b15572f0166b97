// Who may see and do what. Queries and mutations get their rows from these functions, and don't
// test the user themselves. What only a coordinator may do is an export that takes `Staff`.
import calls
import server/backend { Staff, User }
import server/private_rows { Reader }
import ./language { Language }
import ./roles { Role }
import ./state { Doubt, DoubtKey, Entry, Phrase, State }

// ## What anyone may see

// In the order of their names.
pub fn languages(db: State) -> List<Language> {
  db.languages.all().values().sorted_by(language => language.name.lower_ascii())
}

pub fn language(db: State, code: Str) -> Language {
  db.languages.get(code) else fail calls.not_found("That language isn't on the list.")
}

// Oldest first, with their ids.
pub fn posted_phrases(db: State) -> List<(Text, Phrase)> {
  claim every (id, saved) in result { db.phrases.row(id) == saved and saved.is_posted }
  claim every id: Text {
    if db.phrases.row(id)?.is_posted == true {
      any it in result { it.0 == id }
    }
  }

  db.phrases.all().to_list().filter(((_, saved)) => saved.is_posted)
}

// Only the team can tell a phrase that's taken down from one that never was.
pub fn phrase(db: State, user: User?, id: Str) -> Phrase {
  claim if db.phrases.row(id)?.is_posted == true { succeeds }

  sees_all = user is some(member) and is_on_team(db, member)
  if db.phrases.get(id) is some(found) and (found.is_posted or sees_all) { return found }
  fail calls.not_found("That phrase isn't here. It may have been taken down.")
}

// ## The team
// Anyone can make an account, so that alone earns nothing. The team is the coordinators and whoever
// they've given a language to.

pub fn is_coordinator(user: User) -> Bool { user.role >= Role.coordinator.rank() }

pub fn is_on_team(db: State, user: User) -> Bool {
  is_coordinator(user) or db.assignments.count_under(user.id) > 0
}

// The same, for a claim, which then doesn't share a mistake in the code.
pub spec fn is_teammate(db: State, user: User) -> Bool {
  user.role >= Role.coordinator.rank()
    or any code: Text { db.assignments.row((user.id, code)) is not none }
}

// Only this module can make one, and there's no other way to look inside the history or a doubt.
pub check Teammate { reader: Reader } where reader.owner == state.team

pub fn teammate(db: State, user: User) -> Teammate {
  claim succeeds
    == (user.role >= Role.coordinator.rank() or db.assignments.count_under(user.id) > 0)

  if not is_on_team(db, user) {
    fail calls.forbidden("That's for translators. A coordinator can assign you a language.")
  }

  Teammate { reader: private_rows.read_as(state.team) }
}

// This includes the phrases that are taken down.
pub fn Teammate.phrase_ids(self, db: State) -> List<Text> { db.phrases.all().keys() }

// Each save of one version, with its id, oldest first.
pub fn Teammate.entries(self, db: State, phrase_id: Str, code: Str) -> List<(Text, Entry)> {
  claim every (id, entry) in result {
    state.recorded(db.history.row((phrase_id, code, id))) == entry.version
  }

  claim every id: Text {
    if db.history.row((phrase_id, code, id)) is not none {
      any it in result { it.0 == id }
    }
  }

  db.history.all().under((phrase_id, code)).to_list().map((((_, _, id), stored)) => {
    (id, copy (stored.read(@reader) else panic("the team owns every entry")))
  })
}

pub fn Teammate.entry(self, db: State, key: (Text, Text, Text)) -> Entry? {
  copy (try db.history.get(key)).read(@reader)
}

// A phrase's doubts, whether they're open or closed.
pub fn Teammate.doubts(self, db: State, phrase_id: Str) -> List<(DoubtKey, Doubt)> {
  db.doubts.all().under(phrase_id).to_list().map(((key, stored)) => {
    (key, copy (stored.read(@reader) else panic("the team owns every doubt")))
  })
}

pub fn Teammate.doubt(self, db: State, key: DoubtKey) -> Doubt? {
  copy (try db.doubts.get(key)).read(@reader)
}

pub fn Teammate.open_doubt(self, db: State, key: DoubtKey) -> Doubt? {
  found = try @doubt(db, key)
  if found.closing is none { found } else { none }
}

// The codes of the languages that someone is assigned to.
pub fn languages_of(db: State, user_id: Str) -> List<Text> {
  claim every code: Text {
    result.has(code) == (db.assignments.row((user_id, code)) is not none)
  }

  db.assignments.all().under(user_id).keys().map(((_, code)) => code)
}

pub fn all_phrases(db: State, _: Staff) -> List<(Text, Phrase)> { db.phrases.all().to_list() }

// ## Changing a phrase

pub fn phrase_to_manage(db: State, _: Staff, id: Str) -> Phrase {
  db.phrases.get(id) else fail calls.not_found("That phrase has been deleted.")
}

pub fn phrase_to_translate(db: State, user: User, id: Str, code: Str) -> Phrase {
  // The store's rules would hold if everyone were refused, so this says exactly who is let through.
  claim succeeds
    == (db.assignments.row((user.id, code)) is not none
      and db.phrases.row(id) is some(saved)
      and saved.original != code)

  if not db.assignments.has((user.id, code)) {
    fail calls.forbidden("You aren't assigned to that language. A coordinator can assign you.")
  }

  found = db.phrases.get(id) else fail calls.not_found("That phrase has been deleted.")
  if found.original == code {
    fail calls.forbidden("That's the original, which only a coordinator can correct.")
  }

  found
}

// The same for any version, including the original.
pub fn phrase_to_change(db: State, user: User, id: Str, code: Str) -> Phrase {
  claim succeeds == is_writer(db, user, id, code)
  claim if succeeds { identical(db.phrases.row(id), some(result)) }

  if is_coordinator(user) and db.phrases.get(id) is some(found) and found.original == code {
    return found
  }

  phrase_to_translate(db, user, id, code)
}

// Rule 2, for a claim, which then doesn't share a mistake in the code.
pub spec fn is_writer(db: State, user: User, id: Str, code: Str) -> Bool {
  saved = db.phrases.row(id) else return false
  if saved.original == code { return user.role >= Role.coordinator.rank() }
  db.assignments.row((user.id, code)) is not none
}

// Whether `phrase_to_change` would let this user through.
pub fn may_change(db: State, user: User, id: Str, code: Str) -> Bool {
  _ = phrase_to_change(db, user, id, code) catch _ { return false }
  true
}

// The languages for which the page offers this user a button.
pub fn languages_to_translate(db: State, user: User?, saved: Phrase) -> List<Text> {
  member = user else return []
  languages_of(db, member.id).filter(code => code != saved.original)
}

// ## Doubts

pub fn is_raiser(user: User, doubt: Doubt) -> Bool { doubt.raiser_id == user.id }

fn any_doubt(db: State, user: User, key: DoubtKey) -> Doubt {
  teammate(db, user).doubt(db, key)
    else fail calls.not_found("That doubt isn't here. Its phrase may have been deleted.")
}

pub fn own_doubt(db: State, user: User, key: DoubtKey) -> Doubt {
  found = any_doubt(db, user, key)
  if not is_raiser(user, found) { fail calls.forbidden("That doubt is someone else's.") }
  found
}

pub fn doubt_to_dismiss(db: State, staff: Staff, key: DoubtKey) -> Doubt {
  any_doubt(db, User.of_staff(staff), key)
}
