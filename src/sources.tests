// Which source a new translation starts from.
import calls
import test_tabs { css }
import server/scenarios { TestClient }
import ./center { add_phrase, open_center, putting_back, translate, translator }
import ./desk
import ./main { play }
import ./people { id_of }
import ./workbench
import ./phrases

with scenarios

// The language that the workbench opens on, and the one on the desk's card.
fn starts_from(writer: TestClient, id: Str, code: Str) -> List<Text> {
  job = writer.send(Server.desk.mine()).jobs
      .first_where(it => it.id == id and it.language.code == code)
    else panic("it's on their desk")
  bench = writer.send(Server.workbench.open(id, code))
  [bench.usual_source.language.code, job.preview.language.code]
}

test "work on an original doesn't change where a coordinator's translations start" with test_tabs {
  play(() => {
    center = open_center()
    center.cora.send(Server.people.assign(id_of(center.cora, "cora"), "en"))
    ids = ["A", "B"].map(title => add_phrase(center.cora, title, "Bonjour", code: "fr"))
    for id in ids { translate(center.ana, id, "es", "fr", "Hola") }

    translate(center.cora, ids[0], "en", "es", "Hello")
    center.correct_hours("We open at 10")
    expect starts_from(center.cora, ids[1], "en") == ["es", "es"]

    tab = center.cora.open_tab("/desk")
    expect tab.texts(css(".missing .wording")) == ["Hola"]
    tab.click("Translate: B in English")
    expect tab.texts(css(".source .wording")) == ["Hola"]
  })
}

test "putting a wording back doesn't change where anyone's translations start" {
  play(() => {
    center = open_center()
    eva = center.add_eva()
    ids = ["A", "B"].map(title => add_phrase(center.cora, title, "Hello"))
    for id in ids { translate(center.fay, id, "fr", "en", "Bonjour") }

    translate(center.ana, ids[0], "es", "fr", "Buenos días")
    translate(eva, ids[0], "es", "en", "Hola")
    _ = eva.send(putting_back(eva, ids[0], "es", 0))
    expect starts_from(eva, ids[0], "es")[0] == "fr"
    expect starts_from(eva, ids[1], "es") == ["en", "en"]
    expect starts_from(center.ana, ids[1], "es") == ["fr", "fr"]

    translate(eva, ids[0], "es", "fr", "Buenas")
    expect starts_from(eva, ids[1], "es") == ["fr", "fr"]
  })
}

test "a check counts even if it leaves no entry, and outlasts its phrase" {
  play(() => {
    center = open_center()
    (luc, pantry) = (translator(center.cora, "luc", "fr"), add_phrase(center.cora, "Pantry", "Hi"))
    translate(center.ana, pantry, "es", "en", "Hola")
    for writer in [center.fay, luc] { translate(writer, center.hours, "fr", "es", "Ouvert") }

    expect center.checks().is_empty() and starts_from(luc, pantry, "fr") == ["es", "es"]
    center.cora.send(Server.phrases.take_down(center.hours))
    seen = calls.Seen.of(center.cora.send(Server.phrases.get(center.hours)).versions)
    center.cora.send(Server.phrases.delete(center.hours, seen))
    expect starts_from(center.fay, pantry, "fr") == ["es", "es"]
  })
}

test "work on a phrase that's down counts, and outlasts losing the language" with test_tabs {
  play(() => {
    center = open_center()
    ids = ["A", "B"].map(title => add_phrase(center.cora, title, "Notice {title}"))
    translate(center.ana, ids[0], "es", "en", "Aviso A")
    center.cora.send(Server.phrases.take_down(center.hours))
    tab = center.fay.open_tab("/phrases/{center.hours}/into/fr")
    tab.click("From Spanish")
    tab.type("Your French", "Ouvert à 9 h")
    tab.click("Save translation")
    expect tab.is_visible("Saved. The French is current.")

    fay_id = id_of(center.cora, "fay")
    center.cora.send(Server.people.unassign(fay_id, "fr"))
    center.cora.send(Server.people.assign(fay_id, "fr"))
    tab.visit("/desk")
    expect tab.texts(css("article h3")) == ["A in French", "B in French"]
    expect tab.texts(css("article .wording")) == ["Aviso A", "Notice B"]
    expect starts_from(center.fay, ids[0], "fr") == ["es", "es"]
    expect starts_from(center.fay, ids[1], "fr") == ["en", "en"]
  })
}
