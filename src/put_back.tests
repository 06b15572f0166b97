// Putting an earlier wording back.
import calls { Seen }
import tasks
import server/scenarios { TestClient, anonymous }
import ./account { joined }
import ./center {
  Center, add_phrase, open_center, putting_back, translate, translation, translator,
}
import ./history
import ./main { play }
import ./phrases
import ./doubts

with scenarios

// Eva writes Spanish too, the French is from the English, and all are current.
fn center_with_eva() -> (Center, TestClient) {
  center = open_center()
  translate(center.fay, center.hours, "fr", "en", "Ouvert à 9 h")
  eva = translator(center.cora, "eva", "es")
  (center, eva)
}

// The same, once Eva has corrected the Spanish to "Abrimos a las 8".
fn after_evas_slip() -> (Center, TestClient) {
  (center, eva) = center_with_eva()
  translate(eva, center.hours, "es", "en", "Abrimos a las 8")
  (center, eva)
}

// All that a refusal has to leave as it was.
fn record_of(center: Center) -> (phrases.ShownPhrase, List<history.Event>) {
  (
    center.cora.send(Server.phrases.get(center.hours)),
    center.cora.send(Server.history.of_phrase(center.hours)),
  )
}

// ## What the server accepts

test "only someone who may change a version puts a wording back in it" {
  play(() => {
    (center, _) = after_evas_slip()
    center.correct_hours("We open at 10")
    spanish = putting_back(center.cora, center.hours, "es", 0)
    english = putting_back(center.cora, center.hours, "en", 0)
    (mal, eve, before) = (joined("mal"), translator(center.cora, "eve", "en"), record_of(center))
    for other in [center.bo, center.cora, mal] {
      expect other.send(spanish) fails e and e.kind is :forbidden
    }

    for other in [center.ana, eve, mal] {
      expect other.send(english) fails e and e.kind is :forbidden
    }

    for call in [spanish, english] {
      expect anonymous().send(call) fails e and e.kind is :signed_out
    }

    expect record_of(center) == before
    expect center.ana.send(spanish) == :source_changed and center.cora.send(english) == :current
    expect center.version("es")?.text == "Abrimos a las 9"
    expect center.version("en")?.text == "We open at 9"
  })
}

test "a doubt's entry, or another version's, can't be put back" {
  play(() => {
    (center, _) = after_evas_slip()
    pantry = add_phrase(center.cora, "Pantry", "Bring a bag")
    translate(center.ana, pantry, "es", "en", "Traiga una bolsa")
    doubt_id = center.doubt(center.bo, "es", "Eight?")
    center.bo.send(Server.doubts.withdraw(center.hours, "es", doubt_id))
    before = record_of(center)
    others = before.1.filter(it => it.language.code != "es" or it.deed is :doubted | :closed(_))
    for event in others + center.ana.send(Server.history.of_phrase(pantry)) {
      call =
        Server.history.put_back(center.hours, "es", event.id, Seen.of("Abrimos a las 8"), [], "")
      expect center.ana.send(call) fails e and e.kind is :not_found
    }

    expect record_of(center) == before
  })
}

test "the words that a version already has aren't put back, so a current one isn't flagged" {
  play(() => {
    center = open_center()
    center.correct_hours("We open at 9 am")
    translate(center.ana, center.hours, "es", "en", "Abrimos a las 9")
    before = record_of(center)
    expect center.ana.send(putting_back(center.ana, center.hours, "es", 0, note: "Sí")) fails e
      and e.message.contains("already has those words")
    expect record_of(center) == before
  })
}

test "a wording isn't put back if its source now comes from this version" {
  play(() => {
    (center, _) = center_with_eva()
    translate(center.ana, center.hours, "es", "fr", "Abrimos a las nueve")
    translate(center.ana, center.hours, "es", "en", "Abrimos a las 9")
    translate(center.fay, center.hours, "fr", each("es", "pt"), "Ouvert à 9 h")
    doubt_ids: List<Text> = [center.doubt(center.bo, "es", "Nine?")]
    call = putting_back(center.ana, center.hours, "es", 1, doubt_ids: doubt_ids)
    before = record_of(center)
    expect center.ana.send(call) fails e and e.message.contains("never reach the original")
    expect record_of(center) == before

    translate(center.fay, center.hours, "fr", "en", "Ouvert à 9 h")
    expect center.ana.send(call) == :current
    expect center.version("es")?.route.last()?.code == "fr"
  })
}

test "of two people who put a wording back and one who corrects it at once, just one saves" {
  play(() => {
    (center, eva) = after_evas_slip()
    (ana, hours) = (center.ana, center.hours)
    racing = [
      ana.new_call(putting_back(ana, hours, "es", 0)),
      eva.new_call(putting_back(eva, hours, "es", 0)),
      eva.new_call(translation(eva, hours, "es", "en", "Abrimos a las nueve")),
    ]
    simulate(only: [], () => {
      has_worked = tasks.map_index(3, i => racing[i].send().status() == 200)
      expect has_worked.count(it => it) == 1 and center.version("es")?.number == 3
      expect center.version("es")?.text
        == if has_worked[2] { "Abrimos a las nueve" } else { "Abrimos a las 9" }
    })
  })
}
