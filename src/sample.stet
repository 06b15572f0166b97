// Lets a coordinator fill an empty app with a few notices, to see how it works.
import calls
import server/backend { Staff, Tx }
import ./chain { Basis }
import ./languages
import ./sample_text { SamplePhrase }
import ./state { Phrase, State }

// The translations are saved in the coordinator's name, so this assigns them to those languages.
export mutation load(_: Staff, edit db: State, edit tx: Tx) {
  if db.phrases.size() > 0 {
    fail calls.invalid("The samples can only be loaded while there are no phrases.")
  }

  for language in sample_text.languages {
    if not db.languages.has(language.code) { languages.save(edit db, language) }
  }

  for phrase in sample_text.phrases { add_phrase(edit db, edit tx, phrase) }
}

fn add_phrase(edit db: State, edit tx: Tx, phrase: SamplePhrase) {
  id = tx.new_id()
  db.phrases.insert(id, Phrase { title: phrase.title, topic: phrase.topic, original: "en" })
  for step in phrase.steps {
    basis = step.source.map(source => latest_wording(db, id, source))
    db.assignments.put((tx.user_id, step.code), ())
    db.save_version(edit tx, id, step.code, step.text, basis, step.note)
  }
}

fn latest_wording(db: State, id: Str, language: Str) -> Basis {
  source = db.versions.get((id, language)) else panic("a sample's source is written before it")
  Basis { language, number: source.number }
}
