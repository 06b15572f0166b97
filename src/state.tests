// These tests break each rule in rules.stet on purpose. The mutations never do, so nothing else
// would notice if a rule were weakened or removed.
import ./languages { english, french, portuguese, spanish }

// Ana has put the hours into Spanish, and Bo has put her words into Portuguese.
fn sample_state(is_posted: Bool) -> State {
  var db = State {}
  italian = Language { code: "it", name: "Italian", own_name: "Italiano" }
  for language in [english, spanish, portuguese, italian] {
    db.languages.insert(language.code, language)
  }

  db.assignments.insert(("ana", "en"), ())
  db.assignments.insert(("ana", "es"), ())
  db.assignments.insert(("bo", "pt"), ())
  db.assignments.insert(("bo", "it"), ())
  db.phrases.insert("hours", Phrase { title: "Hours", topic: :hours, original: "en", is_posted })
  save(edit db, "cora", "en", "Open at 9", none)
  save(edit db, "ana", "es", "Abre a las 9", based_on("en"))
  save(edit db, "bo", "pt", "Abre às 9", based_on("es"))
  db
}

fn based_on(language: Str, number: Int = 1) -> Basis { Basis { language, number } }

fn save(edit db: State, author_id: Str, code: Str, text: Words, basis: Basis?) {
  db.versions.put(("hours", code), revised(db.versions.get(("hours", code)), text, basis))
  record(edit db, code, entry_by(db, author_id, code))
}

fn entry_by(db: State, author_id: Str, code: Str) -> Entry {
  version = db.versions.get(("hours", code)) else panic("there's no such version")
  Entry { version, author_id, at: Moment.epoch(), note: "" }
}

fn record(edit db: State, code: Str, entry: Entry, owner: Str = team) {
  db.history.insert(("hours", code, "{db.history.size()}"), Private(owner, entry))
}

// Returns the name of the rule that's broken if `user_id` makes this edit to the sample. Cora is
// the coordinator.
fn broken_rule(user_id: Str, make_edit: fn(edit State), is_posted: Bool = true) -> Text? {
  broken_rule_from(sample_state(is_posted), user_id, make_edit)
}

fn broken_rule_from(before: State, user_id: Str, make_edit: fn(edit State)) -> Text? {
  role = if user_id == "cora" { Role.coordinator } else { Role.volunteer }
  var after = copy before, tx = saved_state.fake_tx(user_id, Moment.epoch(), role.rank())
  make_edit(edit after)
  saved_state.run_rules(before, after, edit tx)
  tx.broken_rule.map(rule => "{rule.text()}")
}

test "only a coordinator sets someone else's name" {
  expect broken_rule(each("ana", "cora"), db => db.names.put("ana", "Ana")) is none
  expect broken_rule("bo", db => db.names.put("ana", "Ana"))
    == "only a coordinator sets someone else's name"
}

test "only a coordinator changes languages, assignments or phrases" {
  rule: Text? = "only a coordinator changes languages, assignments or phrases"
  (user_id, broken) = each(("cora", none), ("ana", rule))
  renamed = Phrase { title: "Times", topic: :hours, original: "en" }
  expect broken_rule(user_id, db => db.languages.put("fr", french)) == broken
  expect broken_rule(user_id, db => db.assignments.put(("ana", "pt"), ())) == broken
  expect broken_rule(user_id, db => db.phrases.put("hours", renamed)) == broken
  expect broken_rule("ana", db => db.languages.remove("en")) == rule
}

test "a phrase keeps its original language" {
  in_spanish = Phrase { title: "Hours", topic: :hours, original: "es" }
  expect broken_rule("cora", db => db.phrases.put("hours", in_spanish))
    == "a phrase keeps its original language"
}

fn delete_hours(edit db: State) {
  db.phrases.remove("hours")
  _ = db.versions.remove_range(:under("hours"))
  _ = db.history.remove_range(:under("hours"))
}

test "a posted phrase isn't deleted" {
  expect broken_rule("cora", delete_hours, is_posted: false) is none
  expect broken_rule("cora", delete_hours) == "a posted phrase isn't deleted"
}

test "a coordinator writes the original, and translators their own languages" {
  rule = "a coordinator writes the original, and translators their own languages"
  expect broken_rule("cora", db => save(edit db, "cora", "en", "Shut", none)) is none
  expect broken_rule("ana", db => save(edit db, "ana", "es", "Cerrado", based_on("en"))) is none
  expect broken_rule("ana", db => save(edit db, "ana", "en", "Shut", none)) == rule
  other = each("bo", "cora")
  expect broken_rule(other, db => save(edit db, other, "es", "Cerrado", based_on("en"))) == rule
  expect broken_rule("bo", db => db.versions.remove(("hours", "pt"))) == rule
}

test "only a translator sets their own last source" {
  rule = "only a translator sets their own last source"
  expect broken_rule("ana", db => db.last_sources.put(("ana", "es"), "en")) is none
  expect broken_rule("ana", db => db.last_sources.put(("ana", "pt"), "en")) == rule
  expect broken_rule(each("bo", "cora"), db => db.last_sources.put(("ana", "es"), "en")) == rule
}

test "each new wording takes the next number" {
  rule = "each new wording takes the next number, for as long as its phrase lasts"
  misnumbered = each(
    Version { text: "Shut", number: 1, basis: none },
    Version { text: "Open at 9", number: 2, basis: none },
  )
  expect broken_rule("cora", db => db.versions.put(("hours", "en"), misnumbered)) == rule
  expect broken_rule("cora", db => db.versions.remove(("hours", "es"))) == rule
}

test "a saved wording has something to see" {
  expect broken_rule("ana", db => save(edit db, "ana", "es", "\u{ad}", based_on("en")))
    == "a saved wording has something to see"
}

test "a check never moves a version from a latest wording to an outdated one" {
  rule: Text? = "a check never moves a version from a latest wording to an outdated one"
  expect rule_broken_by_portuguese("Abre às 9", based_on("es", 1)) == rule
  expect rule_broken_by_portuguese("Abre às 9", based_on("es", 2)) is none
  expect rule_broken_by_portuguese("Abre às 9", based_on("en", 1)) is none
  expect rule_broken_by_portuguese("Abre às nove", based_on("es", 1)) is none
}

// Bo saves this after the Spanish has been corrected, and the Portuguese checked against it.
fn rule_broken_by_portuguese(text: Words, basis: Basis) -> Text? {
  var before = sample_state(true)
  save(edit before, "ana", "es", "Abre a las nueve", based_on("en"))
  save(edit before, "bo", "pt", "Abre às 9", based_on("es", 2))
  broken_rule_from(before, "bo", db => save(edit db, "bo", "pt", text, basis))
}

test "the history has every change, and is never rewritten" {
  unrecorded = Version { text: "Shut", number: 2, basis: none }
  expect broken_rule("cora", db => db.versions.put(("hours", "en"), unrecorded))
    == "every change to a version is in the history"
  expect broken_rule("cora", db => db.history.remove(("hours", "en", "0")))
    == "the history is never rewritten"
  expect broken_rule(
    "cora",
    db => db.history.put(("hours", "es", "1"), Private(team, entry_by(db, "cora", "es"))),
  ) == "the history is never rewritten"
}

test "a new entry holds the version that was saved, who saved it and when" {
  rule = "a new entry holds the version that was saved, who saved it and when"
  honest = entry_by(sample_state(true), "ana", "es")
  expect broken_rule("ana", db => record(edit db, "es", honest)) is none
  expect broken_rule("ana", db => record(edit db, "pt", honest)) == rule
  expect broken_rule("ana", db => record(edit db, "es", honest, owner: "ana")) == rule

  forged = each(
    Entry { ..honest, author_id: "bo" },
    Entry { ..honest, at: Moment.epoch() + 1h },
    Entry { ..honest, version: Version { ..honest.version, text: "Cerrado" } },
    Entry { ..honest, version: Version { ..honest.version, basis: based_on("pt") } },
  )
  expect broken_rule("ana", db => record(edit db, "es", forged)) == rule
}

test "a version's history has each of its wordings in turn, and ends with it" {
  filed_first = broken_rule("ana", db => {
    db.versions.put(("hours", "es"), Version { text: "Cerrado", number: 2, basis: based_on("en") })
    db.history.insert(("hours", "es", "0"), Private(team, entry_by(db, "ana", "es")))
  })

  left_behind = broken_rule("cora", is_posted: false, db => {
    db.phrases.remove("hours")
    _ = db.versions.remove_range(:under("hours"))
  })

  expect filed_first == "a version's history has each of its wordings in turn, and ends with it"
  expect left_behind == filed_first
}

test "a language is filed under its own code" {
  expect broken_rule("cora", db => db.languages.put("de", french))
    == "a language is filed under its own code"
}

test "an assignment's language exists" {
  rule = "an assignment's language exists"
  expect broken_rule("cora", db => db.assignments.put(("ana", "de"), ())) == rule
  expect broken_rule("cora", db => db.languages.remove("it")) == rule
}

test "a version's phrase and language exist" {
  broken = broken_rule("cora", db => {
    db.assignments.put(("cora", "de"), ())
    save(edit db, "cora", "de", "Ab 9 Uhr", based_on("en"))
  })

  expect broken == "a version's phrase and language exist"
  expect broken_rule("cora", db => db.languages.remove("pt")) == broken
}

test "a phrase has its original, and leaves no version behind" {
  rule = "a phrase has its original, and leaves no version behind"
  wordless = Phrase { title: "Pantry", topic: :food, original: "en" }
  expect broken_rule("cora", db => db.phrases.put("pantry", wordless)) == rule
  expect broken_rule("cora", db => db.phrases.remove("hours"), is_posted: false) == rule
}

test "a translation is marked against a wording that has existed" {
  basis: Basis? = each(none, some(based_on("en", 2)), some(based_on("en", 0)), some(based_on("fr")))
  expect broken_rule("ana", db => save(edit db, "ana", "es", "Cerrado", basis))
    == "a translation is marked against a wording that has existed"
}

test "every translation leads back to the original" {
  expect broken_rule("bo", db => save(edit db, "bo", "pt", "Fechado", based_on("en"))) is none
  expect broken_rule("ana", db => save(edit db, "ana", "es", "Cerrado", based_on(each("es", "pt"))))
    == "every translation leads back to the original"
}

// ## Doubts

const bos_key: DoubtKey = ("hours", "es", "1")

fn doubt_by(raiser_id: Str) -> Doubt {
  version = Version { text: "Abre a las 9", number: 1, basis: based_on("en") }
  Doubt { version, raiser_id, at: Moment.epoch(), reason: "Why?" }
}

// The same as `broken_rule`, once the phrase is down and Bo has doubted the Spanish.
fn broken_after_doubt(user_id: Str, make_edit: fn(edit State)) -> Text? {
  var before = sample_state(false)
  before.save_doubt(bos_key, doubt_by("bo"))
  broken_rule_from(before, user_id, make_edit)
}

test "a new doubt is a teammate's, and holds the version, a reason, who raised it and when" {
  rule = "a new doubt is a teammate's, and holds the version, a reason, who raised it and when"
  honest = doubt_by("bo")
  expect broken_rule("bo", db => db.save_doubt(bos_key, honest)) is none
  expect broken_rule("mal", db => db.save_doubt(bos_key, doubt_by("mal"))) == rule

  forged = each(
    doubt_by("ana"),
    closed_by("bo", :withdrawn),
    Doubt { ..honest, at: Moment.epoch() + 1h },
    Doubt { ..honest, reason: "\u{ad}" },
    Doubt { ..honest, version: Version { ..honest.version, text: "Cerrado" } },
  )
  expect broken_rule("bo", db => db.save_doubt(bos_key, forged)) == rule
}

fn closed_by(closer_id: Str, outcome: Outcome, answer: Note = "Because") -> Doubt {
  closing = Closing { id: "2", outcome, closer_id, at: Moment.epoch(), answer }
  Doubt { ..doubt_by("bo"), closing }
}

test "a doubt is never rewritten, and closes once" {
  rule = "a doubt is never rewritten, and closes once"
  reworded = Doubt { ..doubt_by("bo"), reason: "How?" }
  expect broken_after_doubt("bo", db => db.save_doubt(bos_key, reworded)) == rule
  expect broken_after_doubt("cora", db => db.doubts.remove(bos_key)) == rule

  var before = sample_state(true)
  before.save_doubt(bos_key, closed_by("bo", :withdrawn))
  later = each(doubt_by("bo"), closed_by("cora", :dismissed))
  expect broken_rule_from(before, "cora", db => db.save_doubt(bos_key, later)) == rule
}

test "a doubt is closed by someone who may, and says how, who and when" {
  rule: Text? = "a doubt is closed by someone who may, and says how, who and when"
  (outcome, rightful) = each(
    (Outcome.corrected, "ana"),
    (Outcome.still_right, "ana"),
    (Outcome.withdrawn, "bo"),
    (Outcome.dismissed, "cora"),
  )
  (closer, has_new_words) = each(("ana", true), ("ana", false), ("bo", false), ("cora", false))
  signer = each(closer, "mal")
  broken = broken_after_doubt(closer, db => {
    if has_new_words { save(edit db, closer, "es", "Cerrado", based_on("en")) }
    db.save_doubt(bos_key, closed_by(signer, outcome))
  })

  is_allowed = closer == rightful and signer == closer and has_new_words == (outcome == :corrected)
  expect broken == if is_allowed { none } else { rule }
}

test "a doubt that's dismissed, or found still right, has an answer" {
  (closer, outcome) = each(("ana", Outcome.still_right), ("cora", Outcome.dismissed))
  expect broken_after_doubt(
    closer,
    db => db.save_doubt(bos_key, closed_by(closer, outcome, "\u{ad}")),
  ) == "a doubt that's dismissed, or found still right, has an answer"
}

test "only its raiser clears a doubt, once it's closed" {
  rule = "only its raiser clears a doubt, once it's closed"
  (closed, open) = (closed_by("cora", :dismissed), doubt_by("bo"))
  var before = sample_state(true)
  before.save_doubt(bos_key, closed)
  expect broken_rule_from(before, "bo", db => clear(edit db, closed)) is none
  expect broken_rule_from(before, "cora", db => clear(edit db, closed)) == rule
  expect broken_after_doubt("bo", db => clear(edit db, open)) == rule
}

fn clear(edit db: State, doubt: Doubt) {
  db.save_doubt(bos_key, Doubt { ..doubt, is_cleared: true })
}

test "a doubt's version exists" {
  expect broken_after_doubt("cora", db => db.delete_phrase("hours")) is none
  expect broken_after_doubt("cora", delete_hours) == "a doubt's version exists"
}

test "just the open doubts are listed as open" {
  rule = "just the open doubts are listed as open"
  expect broken_after_doubt("cora", db => db.open_doubts.remove(bos_key)) == rule
  expect broken_rule("cora", db => db.open_doubts.put(bos_key, ())) == rule
}

test "a person has at most one open doubt about a version" {
  key: DoubtKey = ("hours", "es", "2")
  expect broken_after_doubt("ana", db => db.save_doubt(key, doubt_by("ana"))) is none
  expect broken_after_doubt("bo", db => db.save_doubt(key, doubt_by("bo")))
    == "a person has at most one open doubt about a version"
}
