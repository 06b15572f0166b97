// Putting an earlier wording back.
import calls { Seen }
import tasks
import test_tabs { BrowserTab, css }
import server/scenarios { TestClient, anonymous, kill, start, wait }
import ../share/status { Status }
import ./account { joined }
import ./center {
  Center, add_phrase, correct, open_center, putting_back, replies_to, translate, translation,
  translator,
}
import ./history
import ./main { play }
import ./marks { marked }
import ./people { id_of }
import ./phrases { Details }
import ./doubts

with scenarios

const first_spanish = "Put this back: ana wrote the Spanish. Wording 1, from English wording 1"
const first_english = "Put this back: cora wrote the English. Wording 1 of the original"
const dialog_note = "Note (optional)"

// Eva writes Spanish too, the French is from the English, and all are current.
fn center_with_eva() -> (Center, TestClient) {
  center = open_center()
  translate(center.fay, center.hours, "fr", "en", "Ouvert à 9 h")
  eva = center.add_eva()
  (center, eva)
}

// The same, once Eva has corrected the Spanish to "Abrimos a las 8".
fn after_evas_slip() -> (Center, TestClient) {
  (center, eva) = center_with_eva()
  translate(eva, center.hours, "es", "en", "Abrimos a las 8")
  (center, eva)
}

// All that a refusal has to leave as it was.
fn record_of(center: Center) -> (phrases.ShownPhrase, List<history.Event>) {
  (
    center.cora.send(Server.phrases.get(center.hours)),
    center.cora.send(Server.history.of_phrase(center.hours)),
  )
}

fn open_history(center: Center, reader: TestClient) -> BrowserTab {
  tab = reader.open_tab("/phrases/{center.hours}")
  tab.click("History")
  tab
}

// The headlines of the entries that have "Put this back", newest first.
fn offered(tab: BrowserTab) -> List<Text> { tab.texts(css("ol li:has(button) strong")) }

// ## Through the page

test "a wording that's put back is a new correction, and its entry says which it was"
    with test_tabs {
  play(() => {
    (center, _) = after_evas_slip()
    tab = open_history(center, center.ana)
    tab.click(first_spanish)
    expect marked(tab, ".proposed") == ["8", "9"]
    tab.type(dialog_note, "Era a las 9")
    tab.set_network(each(:ok, :lost_reply(1)))
    tab.click("Put it back")
    wait(3s)
    expect tab.has_text(css(".toast"), "The Spanish is current.") and tab.count(css("dialog")) == 0
    expect center.version("es")?.text == "Abrimos a las 9" and center.version("es")?.number == 3
    expect center.statuses() == [:current, :source_changed, :current]

    kill()
    start([])
    later = open_history(center, center.ana)
    expect later.texts(css("ol strong")).filter(it => it.ends_with("Spanish")) == [
      "ana put back wording 1 of the Spanish",
      "eva corrected the Spanish",
      "ana wrote the Spanish",
    ]
    expect later.texts(css("ol small > span"))[0] == "Wording 3, from English wording 1"
    expect later.texts(css("ol li:first-child blockquote")) == ["Era a las 9"]
    expect marked(later, "ol li:first-child") == ["8", "9"]
    expect offered(later) == ["eva corrected the Spanish"]
  })
}

test "words from an older source wording await another look once they're back" with test_tabs {
  play(() => {
    (center, _) = center_with_eva()
    center.correct_hours("We open at 10")
    translate(center.ana, center.hours, "es", "en", "Abrimos a las 10")
    tab = open_history(center, center.ana)
    tab.click(first_spanish)
    tab.click("Put it back")
    expect center.version("es")?.text == "Abrimos a las 9"
    expect tab.has_text(css(".toast"), "The Spanish awaits another look")
    tab.visit("/desk")
    expect marked(tab, ".source_changed") == ["9", "10"]
  })
}

test "a check's entry brings back the source wording that was checked" with test_tabs {
  play(() => {
    (center, eva) = center_with_eva()
    center.correct_hours("We open at 9 am")
    translate(center.ana, center.hours, "es", "en", "Abrimos a las 9")
    translate(eva, center.hours, "es", "en", "Abrimos a las 8")
    (button, status) = each(
      ("Put this back: ana checked the Spanish. Wording 1, from English wording 2", Status.current),
      (first_spanish, Status.source_changed),
    )
    tab = open_history(center, center.ana)
    tab.click(button)
    tab.click("Put it back")
    expect center.version("es")?.text == "Abrimos a las 9"
      and center.version("es")?.status == status
  })
}

test "a translation goes back to the source that its entry names" with test_tabs {
  play(() => {
    (center, eva) = center_with_eva()
    translate(center.ana, center.hours, "es", "fr", "Abrimos a las nueve")
    translate(center.fay, center.hours, "fr", "en", "Ouvert dès 9 h")
    expect center.version("es")?.status == :source_changed
    tab = open_history(center, eva)
    tab.click(first_spanish)
    expect tab.has_text(css("dialog"), "marked against English wording 1")
    tab.click("Put it back")
    expect center.version("es")?.text == "Abrimos a las 9"
    expect center.version("es")?.status == :current
    expect center.version("es")?.route.map(it => it.name) == ["English"]
    tab.click("Versions")
    expect tab.has_text(css("#in-es"), "Translated from English")
  })
}

test "an original keeps its title and its topic, and a phrase that's down stays down"
    with test_tabs {
  play(() => {
    (center, _) = center_with_eva()
    (cora, hours) = (center.cora, center.hours)
    winter = Details { title: "Winter hours", topic: :hours, text: "We open at 10" }
    correct(cora, hours, winter)
    cora.send(Server.phrases.take_down(hours))
    tab = open_history(center, cora)
    tab.click(first_english)
    tab.click("Put it back")
    expect tab.has_text(css(".toast"), "The English is current.")
    phrase = cora.send(Server.phrases.get(hours))
    expect phrase.details == Details { ..winter, text: "We open at 9" } and not phrase.is_posted
    expect center.version("en")?.number == 3
    expect center.statuses() == [:source_changed, :waiting, :source_changed]
  })
}

test "putting back closes the doubts that it opened with, and any that's taken up" with test_tabs {
  play(() => {
    (center, _) = after_evas_slip()
    _ = center.doubt(center.bo, "es", "Nine?")
    _ = center.doubt(center.bo, "en", "Morning?")
    tab = open_history(center, center.ana)
    expect offered(tab) == ["ana wrote the Spanish"]
    tab.click(first_spanish)
    expect tab.texts(css("dialog .reason")) == ["Nine?"]
    _ = center.doubt(center.fay, "es", "Neuf ?")
    wait(3s)
    is_taken_up = each(false, true)
    if is_taken_up { tab.click("Take up fay's doubt") }
    tab.type(dialog_note, "Sí")
    tab.click("Put it back")
    expect center.version("es")?.text == "Abrimos a las 9"
    expect center.bo.open_tab("/desk").is_visible("Your doubt led to a correction.")
    expect replies_to(center.bo) == ["corrected by ana: Sí"]
    if is_taken_up {
      expect center.open_doubts() == ["bo: Morning?"] and center.version("es")?.status == :current
    } else {
      expect center.open_doubts() == ["bo: Morning?", "fay: Neuf ?"]
      expect center.version("es")?.status == :in_doubt
      expect tab.has_text(css(".toast"), "The Spanish is still in doubt.")
    }

    // Bo's doubt has two entries, whose words aren't the Spanish's now.
    expect offered(tab) == ["eva corrected the Spanish"]
  })
}

test "it's offered just to those who may change the version, and Cancel changes nothing"
    with test_tabs {
  play(() => {
    (center, _) = after_evas_slip()
    center.correct_hours("We open at 10")
    expect offered(open_history(center, center.bo)).is_empty()
    expect offered(open_history(center, translator(center.cora, "eve", "en"))).is_empty()
    expect offered(open_history(center, center.cora)) == ["cora wrote the English"]

    (tab, before) = (open_history(center, center.ana), record_of(center))
    expect offered(tab) == ["ana wrote the Spanish"]
    tab.click(first_spanish)
    tab.type(dialog_note, "No")
    tab.click("Cancel")
    expect record_of(center) == before and tab.count(css("dialog")) == 0
  })
}

test "someone who loses their language while they're asked is refused, and told why"
    with test_tabs {
  play(() => {
    (center, _) = after_evas_slip()
    _ = center.doubt(center.bo, "es", "Nine?")
    (tab, before) = (open_history(center, center.ana), record_of(center))
    tab.click(first_spanish)
    center.cora.send(Server.people.unassign(id_of(center.cora, "ana"), "es"))
    wait(3s)
    expect not tab.screen().contains("Nine?") and tab.count(css("ol li")) == 0
    tab.click("Put it back")
    expect tab.has_text(css("dialog"), "You aren't assigned to that language.")
    expect record_of(center) == before
    tab.click("Cancel")
    expect not tab.is_visible("History")
  })
}

test "words that are saved while it asks aren't replaced until they've been read" with test_tabs {
  play(() => {
    (center, eva) = after_evas_slip()
    tab = open_history(center, center.ana)
    tab.click(first_spanish)
    tab.type(dialog_note, "Era a las 9")
    tab.set_network(each(:ok, :offline))
    translate(eva, center.hours, "es", "en", "Abrimos a las 7")
    wait(3s)
    tab.click("Put it back")
    tab.set_network(:ok)
    wait(10s)
    expect center.version("es")?.text == "Abrimos a las 7"
    expect tab.has_text(css("dialog"), "Nothing was saved")
      and tab.value(dialog_note) == "Era a las 9"
    expect marked(tab, ".caution") == ["8", "7"] and marked(tab, ".proposed") == ["7", "9"]

    tab.click("Go on with the new wording")
    tab.click("Put it back")
    expect center.version("es")?.text == "Abrimos a las 9" and center.version("es")?.number == 4
  })
}

test "words that are changed and changed back while it asks don't stop it" with test_tabs {
  play(() => {
    center = open_center()
    eva = center.add_eva()
    translate(eva, center.hours, "es", "en", "Abrimos a las 8")
    tab = open_history(center, center.ana)
    tab.click(first_spanish)
    for hour in [7, 8] {
      translate(eva, center.hours, "es", "en", "Abrimos a las {hour}")
      wait(3s)
    }

    expect tab.count(css("dialog .caution")) == 0
    tab.click("Put it back")
    expect center.version("es")?.text == "Abrimos a las 9" and center.version("es")?.number == 5
    expect center.statuses() == [:current, :source_changed, :missing]
  })
}

test "someone is told if a colleague puts the same words back first" with test_tabs {
  play(() => {
    (center, eva) = after_evas_slip()
    tab = open_history(center, center.ana)
    tab.click(first_spanish)
    _ = eva.send(putting_back(eva, center.hours, "es", 0))
    before = record_of(center)
    wait(3s)
    expect tab.is_visible("The Spanish already has those words now.")
    tab.click("Put it back")
    expect tab.has_text(css("dialog"), "Nothing was saved") and record_of(center) == before
  })
}

// ## What the server accepts

test "only someone who may change a version puts a wording back in it" {
  play(() => {
    (center, _) = after_evas_slip()
    center.correct_hours("We open at 10")
    spanish = putting_back(center.cora, center.hours, "es", 0)
    english = putting_back(center.cora, center.hours, "en", 0)
    (mal, eve, before) = (joined("mal"), translator(center.cora, "eve", "en"), record_of(center))
    for other in [center.bo, center.cora, mal] {
      expect other.send(spanish) fails e and e.kind is :forbidden
    }

    for other in [center.ana, eve, mal] {
      expect other.send(english) fails e and e.kind is :forbidden
    }

    for call in [spanish, english] {
      expect anonymous().send(call) fails e and e.kind is :signed_out
    }

    expect record_of(center) == before
    expect center.ana.send(spanish) == :source_changed and center.cora.send(english) == :current
    expect center.version("es")?.text == "Abrimos a las 9"
    expect center.version("en")?.text == "We open at 9"
  })
}

test "a doubt's entry, or another version's, can't be put back" {
  play(() => {
    (center, _) = after_evas_slip()
    pantry = add_phrase(center.cora, "Pantry", "Bring a bag")
    translate(center.ana, pantry, "es", "en", "Traiga una bolsa")
    doubt_id = center.doubt(center.bo, "es", "Eight?")
    center.bo.send(Server.doubts.withdraw(center.hours, "es", doubt_id))
    before = record_of(center)
    others = before.1.filter(it => it.language.code != "es" or it.deed is :doubted | :closed(_))
    for event in others + center.ana.send(Server.history.of_phrase(pantry)) {
      call =
        Server.history.put_back(center.hours, "es", event.id, Seen.of("Abrimos a las 8"), [], "")
      expect center.ana.send(call) fails e and e.kind is :not_found
    }

    expect record_of(center) == before
  })
}

test "the words that a version already has aren't put back, so a current one isn't flagged" {
  play(() => {
    center = open_center()
    center.correct_hours("We open at 9 am")
    translate(center.ana, center.hours, "es", "en", "Abrimos a las 9")
    before = record_of(center)
    expect center.ana.send(putting_back(center.ana, center.hours, "es", 0, note: "Sí")) fails e
      and e.message.contains("already has those words")
    expect record_of(center) == before
  })
}

test "a wording isn't put back if its source now comes from this version" {
  play(() => {
    (center, _) = center_with_eva()
    translate(center.ana, center.hours, "es", "fr", "Abrimos a las nueve")
    translate(center.ana, center.hours, "es", "en", "Abrimos a las 9")
    translate(center.fay, center.hours, "fr", each("es", "pt"), "Ouvert à 9 h")
    doubt_ids: List<Text> = [center.doubt(center.bo, "es", "Nine?")]
    call = putting_back(center.ana, center.hours, "es", 1, doubt_ids: doubt_ids)
    before = record_of(center)
    expect center.ana.send(call) fails e and e.message.contains("never reach the original")
    expect record_of(center) == before

    translate(center.fay, center.hours, "fr", "en", "Ouvert à 9 h")
    expect center.ana.send(call) == :current
    expect center.version("es")?.route.last()?.code == "fr"
  })
}

test "of two people who put a wording back and one who corrects it at once, just one saves" {
  play(() => {
    (center, eva) = after_evas_slip()
    (ana, hours) = (center.ana, center.hours)
    racing = [
      ana.new_call(putting_back(ana, hours, "es", 0)),
      eva.new_call(putting_back(eva, hours, "es", 0)),
      eva.new_call(translation(eva, hours, "es", "en", "Abrimos a las nueve")),
    ]
    simulate(only: [], () => {
      has_worked = tasks.map_index(3, i => racing[i].send().status() == 200)
      expect has_worked.count(it => it) == 1 and center.version("es")?.number == 3
      expect center.version("es")?.text
        == if has_worked[2] { "Abrimos a las nueve" } else { "Abrimos a las 9" }
    })
  })
}
