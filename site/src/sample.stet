// Lets a coordinator fill an empty app with a few notices, to see how it works. They're entered by
// the same calls as anyone's work, so the server needs no second way to write a version.
import calls { Edit }
import unicode
import widgets/toasts
import ../../src/language { Language }
import ../../src/languages
import ../../src/people
import ../../src/phrases { Details }
import ../../src/translations
import ./sample_text { SamplePhrase, Step }

// The translations are saved in the coordinator's name, so this assigns them to those languages.
pub action load(coordinator_id: Text) {
  skip if running

  toasts.show("Loading the samples…")
  listed = await Server.languages.list()
  for language in sample_text.languages {
    code = local_code(listed, language.code)
    if not listed.any(it => it.code == code) { await Server.languages.add(language) }
    await Server.people.assign(coordinator_id, code)
  }

  for phrase in sample_text.phrases { await add_phrase(phrase, listed) }
  toasts.show("The samples are loaded, and you're assigned to their languages.", kind: :success)
}

// No two languages share a name, so if the center has its Spanish as es-mx, the samples use that.
fn local_code(listed: [Language], code: Str) -> Text {
  sample = sample_text.languages.first_where(it => it.code == code)
    else panic("the samples list their languages")

  // The samples' names are ASCII, which spares every visitor the tables that `name_key` needs.
  own = listed.first_where(it => unicode.trim(it.name).equals_no_case_ascii(sample.name))
  own?.code else sample.code
}

fn add_phrase(phrase: SamplePhrase, listed: [Language]) {
  steps = phrase.steps.map(step => Step {
    ..step,
    code: local_code(listed, step.code),
    source: step.source.map(it => local_code(listed, it)),
  })

  original = steps[0]
  details = Details { title: phrase.title, topic: phrase.topic, text: original.text }
  id = await Server.phrases.add(details, original.code)
  for step in steps[1..] { await take_step(id, step) }
}

fn take_step(id: Str, step: Step) {
  saved = await Server.phrases.get(id)
  if step.source is some(source) {
    number = saved.versions.first_where(it => it.language.code == source)?.number
      else panic("a sample's source is written before it")
    earlier = saved.versions.first_where(it => it.language.code == step.code)?.text
    _ = await Server.translations.save(
      id,
      step.code,
      source,
      number,
      Edit.of(earlier, some(step.text)),
      step.note,
    )
  } else {
    change = Edit.of(saved.details, Details { ..saved.details, text: step.text })
    _ = await Server.phrases.correct(id, change, step.note)
  }
}
