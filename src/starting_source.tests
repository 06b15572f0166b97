// Which source a new translation starts from.
import calls
import test_tabs { css }
import server/scenarios { TestClient }
import ./center { add_phrase, open_center, putting_back, translate, translator }
import ./chain { Basis, Version }
import ./desk
import ./main { play }
import ./people { id_of }
import ./phrases
import ./workbench { source_text }

with scenarios

// The language that the workbench opens on, and the one on the desk's card.
fn starts_from(writer: TestClient, id: Str, code: Str) -> List<Text> {
  job = writer.send(Server.desk.mine()).jobs
      .first_where(it => it.id == id and it.language.code == code)
    else panic("it's on their desk")
  bench = writer.send(Server.workbench.open(id, code))
  [bench.usual_source.language.code, job.preview.language.code]
}

test "a translator picks a source that they can read, and is offered it next time" with test_tabs {
  play(() => {
    center = open_center()
    tab = center.fay.open_tab("/phrases/{center.hours}")
    expect tab.texts(css(".versions a")) == ["Translate"]
    tab.click("Translate: Hours in French")
    expect source_text(tab) == "We open at 9"
    tab.type("Your French", "Ouvert à 9 h")
    tab.click("From Spanish")
    expect source_text(tab) == "Abrimos a las 9"
    tab.click("Save translation")
    expect tab.is_visible("Saved. The French is current.")
    expect center.version("fr")?.route.last()?.code == "es"

    pantry = add_phrase(center.cora, "Pantry", "Bring a bag")
    expect center.fay.send(Server.workbench.open(pantry, "fr")).usual_source.text == "Bring a bag"
    translate(center.ana, pantry, "es", "en", "Traiga una bolsa")
    tab.visit("/phrases/{pantry}/into/fr")
    expect source_text(tab) == "Traiga una bolsa"
  })
}

test "the source that's offered is the one that this translator used last" {
  play(() => {
    center = open_center()
    ids = ["Pantry", "Alarm"].map(title => add_phrase(center.cora, title, "Hello"))
    translate(center.ana, ids[1], "es", "en", "Hola")
    opening = Server.workbench.open(ids[1], "pt")
    expect center.bo.send(opening).usual_source.text == "Hola"
    expect translator(center.cora, "rui", "pt").send(opening).usual_source.text == "Hello"
    translate(center.bo, ids[0], "pt", "en", "Olá")
    expect center.bo.send(opening).usual_source.text == "Hello"
  })
}

test "work on an original doesn't change where a coordinator's translations start" with test_tabs {
  play(() => {
    center = open_center()
    center.cora.send(Server.people.assign(id_of(center.cora, "cora"), "en"))
    ids = ["A", "B"].map(title => add_phrase(center.cora, title, "Bonjour", code: "fr"))
    for id in ids { translate(center.ana, id, "es", "fr", "Hola") }

    translate(center.cora, ids[0], "en", "es", "Hello")
    center.correct_hours("We open at 10")
    expect starts_from(center.cora, ids[1], "en") == ["es", "es"]

    tab = center.cora.open_tab("/desk")
    expect tab.texts(css(".missing .wording")) == ["Hola"]
    tab.click("Translate: B in English")
    expect source_text(tab) == "Hola"
  })
}

test "putting a wording back doesn't change where anyone's translations start" {
  play(() => {
    center = open_center()
    eva = center.add_eva()
    ids = ["A", "B"].map(title => add_phrase(center.cora, title, "Hello"))
    for id in ids { translate(center.fay, id, "fr", "en", "Bonjour") }

    translate(center.ana, ids[0], "es", "fr", "Buenos días")
    translate(eva, ids[0], "es", "en", "Hola")
    _ = eva.send(putting_back(eva, ids[0], "es", 0))
    expect starts_from(eva, ids[0], "es")[0] == "fr"
    expect starts_from(eva, ids[1], "es") == ["en", "en"]
    expect starts_from(center.ana, ids[1], "es") == ["fr", "fr"]

    translate(eva, ids[0], "es", "fr", "Buenas")
    expect starts_from(eva, ids[1], "es") == ["fr", "fr"]
  })
}

test "a check counts even if it leaves no entry, and outlasts its phrase" {
  play(() => {
    center = open_center()
    (luc, pantry) = (translator(center.cora, "luc", "fr"), add_phrase(center.cora, "Pantry", "Hi"))
    translate(center.ana, pantry, "es", "en", "Hola")
    for writer in [center.fay, luc] { translate(writer, center.hours, "fr", "es", "Ouvert") }

    expect center.checks().is_empty() and starts_from(luc, pantry, "fr") == ["es", "es"]
    center.cora.send(Server.phrases.take_down(center.hours))
    seen = calls.Seen.of(center.cora.send(Server.phrases.get(center.hours)).versions)
    center.cora.send(Server.phrases.delete(center.hours, seen))
    expect starts_from(center.fay, pantry, "fr") == ["es", "es"]
  })
}

test "work on a phrase that's down counts, and outlasts losing the language" with test_tabs {
  play(() => {
    center = open_center()
    ids = ["A", "B"].map(title => add_phrase(center.cora, title, "Notice {title}"))
    translate(center.ana, ids[0], "es", "en", "Aviso A")
    center.cora.send(Server.phrases.take_down(center.hours))
    tab = center.fay.open_tab("/phrases/{center.hours}/into/fr")
    tab.click("From Spanish")
    tab.type("Your French", "Ouvert à 9 h")
    tab.click("Save translation")
    expect tab.is_visible("Saved. The French is current.")

    fay_id = id_of(center.cora, "fay")
    center.cora.send(Server.people.unassign(fay_id, "fr"))
    center.cora.send(Server.people.assign(fay_id, "fr"))
    tab.visit("/desk")
    expect tab.texts(css("article h3")) == ["A in French", "B in French"]
    expect tab.texts(css("article .wording")) == ["Aviso A", "Notice B"]
    expect starts_from(center.fay, ids[0], "fr") == ["es", "es"]
    expect starts_from(center.fay, ids[1], "fr") == ["en", "en"]
  })
}

fn entry(author_id: Str, source: Str?, put_back: Int? = none) -> Entry {
  version = Version {
    text: "Hi",
    number: 2,
    basis: source.map(it => Basis { language: it, number: 1 }),
  }

  Entry { version, author_id, at: Moment.epoch(), note: "", put_back }
}

test "in an earlier release's data, the last source is that of their own work on the workbench" {
  entries: List<(Text, Entry)> = [
    ("2", entry("cora", "es")),
    ("1", entry("cora", "pt")),
    ("3", entry("cora", none)),
    ("4", entry("cora", "fr", put_back: 1)),
    ("5", entry("eva", "fr")),
  ]
  expect last_source_in(entries, "cora") == "es" and last_source_in(entries[2..], "cora") is none
}
