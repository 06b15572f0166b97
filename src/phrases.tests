import test_tabs { BrowserTab, css, open_tab }
import server/scenarios { anonymous, wait }
import ./center { add_phrase, correct, open_center, translate, translation }
import ./main { play }
import ./board
import ./desk
import ./history

with scenarios

test "only a coordinator adds or corrects a phrase" {
  play(() => {
    center = open_center()
    seen = center.ana.send(Server.phrases.get(center.hours)).details
    correction =
      Server.phrases.correct(center.hours, Edit.of(seen, Details { ..seen, text: "Shut" }), "")
    expect center.ana.send(Server.phrases.add(seen, "es")) fails e and e.kind is :forbidden
    expect center.ana.send(correction) fails e and e.kind is :forbidden
  })
}

test "a correction from an old screen doesn't overwrite a newer one" {
  play(() => {
    center = open_center()
    seen = center.cora.send(Server.phrases.get(center.hours)).details
    center.correct_hours("We open at 10")
    late = Server.phrases.correct(center.hours, Edit.of(seen, Details { ..seen, text: "Shut" }), "")
    expect center.cora.send(late) fails e and e.code == "changed_elsewhere"
    expect center.version("en")?.text == "We open at 10"
  })
}

test "a new title, a new topic or a stray space flags nothing" {
  play(() => {
    center = open_center()
    typed = Details { title: "Times", topic: :hours, text: "We open at 9 \n" }
    correct(center.cora, center.hours, typed)
    expect center.cora.send(Server.phrases.get(center.hours)).details
      == Details { ..typed, text: "We open at 9" }
    expect center.statuses() == [:current, :current, :missing]
  })
}

test "a phrase is deleted only by a coordinator, once it's down and as they saw it" {
  play(() => {
    center = open_center()
    seen = Seen.of(center.cora.send(Server.phrases.get(center.hours)).versions)
    (deleting, taking_down) =
      (Server.phrases.delete(center.hours, seen), Server.phrases.take_down(center.hours))
    expect center.cora.send(deleting) fails e and e.message.contains("Take it down")
    expect center.ana.send(taking_down) fails e and e.kind is :forbidden
    center.cora.send(taking_down)
    expect center.ana.send(deleting) fails e and e.kind is :forbidden
    translate(center.fay, center.hours, "fr", "en", "Ouvert à 9 h")
    expect center.cora.send(deleting) fails e and e.code == "changed_elsewhere"
  })
}

// ## Through the page

// The languages that the drawing has this many arrows from the original.
fn drawn_at(tab: BrowserTab, depth: Size) -> List<Text> {
  tab.texts(css(".chain{" > ul > li".repeat(depth + 1)} > a strong"))
}

test "the drawing follows each translator's choice of source" with test_tabs {
  play(() => {
    center = open_center()
    tab = open_tab("/")
    tab.click("All languages of Hours")
    expect drawn_at(tab, 0) == ["English"]
      and drawn_at(tab, 1) == ["Spanish"]
      and drawn_at(tab, 2) == ["Portuguese"]
    expect tab.is_visible("Current in 3 of 4 languages") and tab.is_visible("Not translated yet")

    center.correct_hours("We open at 10")
    translate(center.fay, center.hours, "fr", "en", "Ouvert à 10 h")
    tab.reload()
    expect tab.texts(css(".chain .current > a strong")) == ["English", "French"]
    expect tab.texts(css(".chain .source_changed > a strong")) == ["Spanish"]
    expect tab.texts(css(".chain .source_changed .waiting > a strong")) == ["Portuguese"]
    expect tab.texts(css(".wording"))
      == ["We open at 10", "Ouvert à 10 h", "Abrimos a las 9", "Abrimos às 9"]
    expect tab.texts(css(".versions .badge"))
      == ["Original", "Current", "Awaiting another look", "Waiting on its source"]
    expect tab.is_visible("Current in 2 of 4 languages")

    translate(center.bo, center.hours, "pt", "fr", "Abrimos às 10")
    tab.reload()
    expect tab.texts(css(".chain li .current .current > a strong")) == ["Portuguese"]
    expect tab.is_visible("Translated from French") and tab.count(css(".chain .waiting")) == 0
  })
}

test "a coordinator writes a phrase, and corrects it once it's translated" with test_tabs {
  play(() => {
    center = open_center()
    tab = center.cora.open_tab("/overview")
    tab.click("Write a phrase")
    tab.type("Title", "Pantry")
    tab.type("Wording", " ")
    tab.click("Post it")
    expect tab.is_visible("Enter the wording, in up to 2,000 characters.")
    tab.type("Wording", "Bring a bag")
    tab.click("Post it")
    expect drawn_at(tab, 0) == ["English"]

    id = Text(tab.address().strip_prefix("/phrases/") else panic("the phrase opens"))
    translate(center.ana, id, "es", "en", "Traiga una bolsa")
    tab.reload()
    tab.click("Correct the original")
    expect tab.has_text(css("dialog"), "will flag 1 translation.")
    tab.type("Wording", "Bring two bags")
    tab.click("Save")
    expect tab.texts(css(".chain .source_changed > a strong")) == ["Spanish"]
    expect not center.ana.open_tab("/phrases/{id}").is_visible("Correct the original")
  })
}

test "a phrase that's taken down leaves the board and the desks, until it's posted again"
    with test_tabs {
  play(() => {
    center = open_center()
    center.correct_hours("We open at 10")
    tab = center.cora.open_tab("/phrases/{center.hours}")
    tab.click("Take down")
    expect anonymous().send(Server.board.in_language("es")) is none
    expect open_tab("/phrases/{center.hours}")
      .is_visible("That phrase isn't here. It may have been taken down.")
    expect center.ana.send(Server.desk.mine()).jobs.is_empty()
    expect center.ana.send(Server.desk.review_count()) == 0
    expect center.cora.open_tab("/overview").texts(css(".stats dd")) == ["0", "0", "0", "0"]

    wait(1s)
    tab.click("Post again")
    expect open_tab("/?language=es").is_visible("Pendiente")
  })
}

test "deleting a phrase leaves the others, and a late translation is told why" with test_tabs {
  play(() => {
    center = open_center()
    pantry = add_phrase(center.cora, "Pantry", "Bring a bag")
    center.cora.send(Server.phrases.take_down(center.hours))
    late = translation(center.fay, center.hours, "fr", "en", "Ouvert à 9 h")
    tab = center.cora.open_tab("/phrases/{center.hours}")
    tab.click("Delete")
    tab.click("Delete it")
    expect tab.texts(css(".row-link")) == ["Pantry"]
    expect center.cora.send(Server.history.of_phrase(center.hours)).is_empty()
    expect center.cora.send(Server.history.of_phrase(pantry)).size == 1
    expect center.fay.send(late) fails e and e.message == "That phrase has been deleted."
  })
}
