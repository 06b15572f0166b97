// Lets a coordinator fill an empty app with a few notices, to see how it works. They're saved by
// the same code as anyone's work, so the server needs no second way to write a version.
import calls { Edit }
import unicode
import widgets/toasts
import ../../src/language { Language }
import ../../src/languages
import ../../src/phrases { Details }
import ../../src/samples
import ../../src/translations
import ./sample_text { Step }

// The translations are saved in the coordinator's name, so this assigns them to those languages.
pub action load() {
  skip if running

  listed = await Server.languages.list()
  needed = sample_text.languages.map(it => Language { ..it, code: local_code(listed, it.code) })
  for i, phrase in sample_text.phrases {
    steps = phrase.steps.map(it => in_local_codes(listed, it))
    details = Details { title: phrase.title, topic: phrase.topic, text: steps[0].text }
    id = if i == 0 {
      await Server.samples.begin(needed, details, steps[0].code)
    } else {
      await Server.phrases.add(details, steps[0].code)
    }

    if i == 0 { toasts.show("Loading the samples…") }
    for step in steps[1..] { await take_step(id, step) }
  }

  toasts.show("The samples are loaded, and you're assigned to their languages.", kind: :success)
}

// No two languages share a name, so if the center has its Spanish as es-mx, the samples use that.
fn local_code(listed: [Language], code: Str) -> Text {
  sample = sample_text.languages.first_where(it => it.code == code)
    else panic("the samples list their languages")

  // The samples' names are ASCII, which spares every visitor the tables that `name_key` needs.
  own = listed.first_where(it => unicode.trim(it.name).equals_no_case_ascii(sample.name))
  own?.code else sample.code
}

fn in_local_codes(listed: [Language], step: Step) -> Step {
  Step {
    ..step,
    code: local_code(listed, step.code),
    source: step.source.map(it => local_code(listed, it)),
  }
}

fn take_step(id: Str, step: Step) {
  saved = await Server.phrases.get(id)
  if step.source is some(source) {
    number = saved.versions.first_where(it => it.language.code == source)?.number
      else panic("a sample's source is written before it")
    earlier = saved.versions.first_where(it => it.language.code == step.code)?.text
    _ = await Server.translations.save(
      id,
      step.code,
      source,
      number,
      Edit.of(earlier, some(step.text)),
      step.note,
    )
  } else {
    change = Edit.of(saved.details, Details { ..saved.details, text: step.text })
    _ = await Server.phrases.correct(id, change, step.note)
  }
}
