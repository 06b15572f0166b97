// Lets a coordinator fill an empty app with a few notices, to see how it works. They're entered by
// the same calls as anyone's work, so the server needs no second way to write a version.
import calls { Edit }
import widgets/toasts
import ../../src/languages
import ../../src/people
import ../../src/phrases { Details }
import ../../src/translations
import ./sample_text { SamplePhrase, Step }

// The translations are saved in the coordinator's name, so this assigns them to those languages.
pub action load(coordinator_id: Text) {
  skip if running

  toasts.show("Loading the samples…")
  listed = await Server.languages.list()
  for language in sample_text.languages {
    if not listed.any(it => it.code == language.code) { await Server.languages.add(language) }
    await Server.people.assign(coordinator_id, language.code)
  }

  for phrase in sample_text.phrases { await add_phrase(phrase) }
  toasts.show("The samples are loaded, and you're assigned to their languages.", kind: :success)
}

fn add_phrase(phrase: SamplePhrase) {
  original = phrase.steps[0]
  details = Details { title: phrase.title, topic: phrase.topic, text: original.text }
  id = await Server.phrases.add(details, original.code)
  for step in phrase.steps[1..] { await take_step(id, step) }
}

fn take_step(id: Str, step: Step) {
  saved = await Server.phrases.get(id)
  if step.source is some(source) {
    number = saved.versions.first_where(it => it.language.code == source)?.number
      else panic("a sample's source is written before it")
    earlier = saved.versions.first_where(it => it.language.code == step.code)?.text
    _ = await Server.translations.save(
      id,
      step.code,
      source,
      number,
      Edit.of(earlier, some(step.text)),
      step.note,
    )
  } else {
    change = Edit.of(saved.details, Details { ..saved.details, text: step.text })
    _ = await Server.phrases.correct(id, change, step.note)
  }
}
