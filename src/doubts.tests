import calls { Seen }
import test_tabs { css, open_tab }
import server/scenarios { anonymous, kill, start, wait }
import ./account { joined }
import ./center { add_phrase, center_with_slip, open_center, replies_to, translate }
import ./history
import ./main { play }
import ./overview
import ./people { id_of }
import ./phrases

with scenarios

test "outsiders see a doubted version as awaiting another look, beside a current one"
    with test_tabs {
  play(() => {
    center = center_with_slip()
    _ = center.doubt(center.bo, "es", "¿No es a las 9?")
    expect center.statuses() == [:in_doubt, :waiting, :current]

    tab = if each(false, true) { joined("mal").open_tab("/") } else { open_tab("/") }
    for language in ["Spanish", "Portuguese"] {
      tab.click(language)
      expect tab.attribute(css("article .badge"), "data-tip") == "Awaiting another look"
      expect tab.texts(css("aside .wording")) == ["We open at 9"]
    }

    tab.click("All languages of Hours")
    expect tab.texts(css(".versions .badge"))
      == ["Original", "Current", "Awaiting another look", "Waiting on its source"]
    expect not tab.screen().contains("doubt")
  })
}

test "the coordinators' totals count a doubted version as awaiting another look" with test_tabs {
  play(() => {
    center = center_with_slip()
    _ = center.doubt(center.bo, "es", "¿No es a las 9?")
    tab = center.cora.open_tab("/overview")
    expect tab.texts(css(".stats dd")) == ["2", "1", "1", "0"]
    expect tab.texts(css(".mark")) == ["Original", "Current", "Waiting on its source", "In doubt"]
    expect tab.texts(css("tbody tr > :nth-child(2)")) == ["2"]
    expect center.cora.send(Server.overview.of_languages()).map(it => (it.flagged, it.holding_up))
      == [(0, 0), (0, 0), (1, 0), (1, 1)]
  })
}

test "a doubt needs a reason of up to 300 characters" {
  play(() => {
    center = center_with_slip()
    reason: Text = each("", " ", "\u{200f}", "ñ".repeat(301), "ñ".repeat(300))
    body =
      `{"code": "es", "seen_number": 1, ` + "\"id\": \"{center.hours}\", \"reason\": \"{reason}\"}"
    is_valid = reason.char_count() == 300
    expect center.bo.post("/_calls/doubts/raise", body).status() == if is_valid { 200 } else { 400 }
    expect center.open_doubts().is_empty() != is_valid
  })
}

test "a doubt is a teammate's only open one, about a wording that stands" {
  play(() => {
    center = open_center()
    expect center.doubt(joined("mal"), "es", "Hm") fails e and e.kind is :forbidden
    expect center.doubt(anonymous(), "es", "Hm") fails e and e.kind is :signed_out
    expect center.doubt(center.bo, "fr", "Hm") fails e and e.kind is :not_found

    _ = center.doubt(center.bo, "es", "First")
    translate(center.ana, center.hours, "es", "en", "Abrimos a las nueve")
    expect center.doubt(center.bo, "es", "Second") fails e and e.message.contains("already have")
    expect center.cora.send(Server.doubts.raise(center.hours, "es", each(1, 3), "Late")) fails e
      and e.message.contains("has been corrected")

    _ = center.doubt(center.cora, "es", "Mine")
    _ = center.doubt(center.bo, "en", "Elsewhere")
    expect center.open_doubts() == ["bo: First", "cora: Mine", "bo: Elsewhere"]
  })
}

// ## Raising one through the page

test "a doubt is raised from the phrase's screen, or beside a source" with test_tabs {
  play(() => {
    center = center_with_slip()
    tab = center.bo.open_tab("/phrases/{center.hours}{each("", "/into/pt")}")
    tab.click("Raise a doubt about the Spanish")
    tab.type("Your reason", "x".repeat(301))
    tab.click("Raise it")
    expect tab.is_visible("Enter a reason of up to 300 characters.")
    tab.type("Your reason", "¿No es a las 9?")
    tab.click("Raise it")
    expect center.statuses() == [:in_doubt, :waiting, :current]
    expect tab.texts(css(".reason")) == ["¿No es a las 9?"] and tab.count(css("dialog")) == 0
    expect not tab.is_visible("Raise a doubt about the Spanish")
  })
}

test "a doubt about words that have since been corrected is refused, and keeps its reason"
    with test_tabs {
  play(() => {
    center = center_with_slip()
    tab = center.bo.open_tab("/phrases/{center.hours}{each("", "/into/pt")}")
    tab.click("Raise a doubt about the Spanish")
    tab.type("Your reason", "¿No es a las 9?")
    tab.set_network(each(:ok, :offline))
    translate(center.ana, center.hours, "es", "en", "Abrimos a las 9")
    wait(3s)
    tab.click("Raise it")
    tab.set_network(:ok)
    wait(10s)
    expect center.open_doubts().is_empty() and tab.has_text(css("dialog"), "wasn't raised")
    expect tab.texts(css("dialog .wording")) == ["Abrimos a las 9"]
    expect tab.value("Your reason") == "¿No es a las 9?"

    tab.click("Go on with the new wording")
    tab.click("Raise it")
    expect center.bo.send(Server.doubts.of_phrase(center.hours)).map(it => it.text)
      == ["Abrimos a las 9"]
  })
}

test "a doubt is refused even if the words were changed and changed back" with test_tabs {
  play(() => {
    center = open_center()
    eva = center.add_eva()
    tab = center.bo.open_tab("/phrases/{center.hours}")
    tab.click("Raise a doubt about the Spanish")
    tab.type("Your reason", "Is it 9?")
    for hour in [8, 9] {
      translate(eva, center.hours, "es", "en", "Abrimos a las {hour}")
    }

    wait(3s)
    expect tab.has_text(
      css("dialog"),
      "It was changed and then changed back, so it reads as it did.",
    )
    tab.click("Raise it")
    expect center.open_doubts().is_empty() and tab.value("Your reason") == "Is it 9?"
    tab.click("Go on with the new wording")
    tab.click("Raise it")
    expect center.open_doubts() == ["bo: Is it 9?"]
  })
}

test "a doubt beside an outdated source is refused too, and the translator's typing stays"
    with test_tabs {
  play(() => {
    center = center_with_slip()
    tab = center.bo.open_tab("/phrases/{center.hours}/into/pt")
    tab.type("Your Portuguese", "Abrimos às oito")
    translate(center.ana, center.hours, "es", "en", "Abrimos a las 9")
    wait(3s)
    tab.click("Raise a doubt about the Spanish")
    tab.type("Your reason", "¿No es a las 9?")
    tab.click("Raise it")
    expect center.open_doubts().is_empty() and tab.texts(css("dialog ins")) == ["9"]
    tab.click(css("dialog button", text: "Cancel"))
    expect tab.value("Your Portuguese") == "Abrimos às oito"
  })
}

test "the team's drawing shows each doubt, and its key has the words of its boxes" with test_tabs {
  play(() => {
    center = center_with_slip()
    center.correct_hours("We open at 10")
    _ = center.doubt(center.bo, "es", "Eight?")
    _ = center.doubt(center.fay, "es", "Huit ?")
    _ = center.doubt(center.ana, "en", "Morning or evening?")
    tab = center.fay.open_tab("/phrases/{center.hours}")
    expect tab.texts(css(".chain small"))
      == ["Original", "Awaiting another look", "In doubt", "Waiting on its source"]
    expect tab.texts(css(".original .tally")) == ["1 doubt"]
    expect tab.texts(css(".in_doubt .tally")) == ["2 doubts"]
    key = tab.texts(css("figcaption span"))
    expect key == ["Current", "Awaiting another look", "Waiting on its source", "In doubt"]
    expect anonymous().open_tab("/phrases/{center.hours}").texts(css("figcaption span")) == key[..3]
  })
}

// ## The coordinators' list

test "coordinators have every open doubt, oldest first, and its count" with test_tabs {
  play(() => {
    center = center_with_slip()
    pantry = add_phrase(center.cora, "Pantry", "Bring a bag")
    tab = center.cora.open_tab("/doubts")
    expect tab.is_visible("There are no open doubts.") and tab.count(css("nav .badge")) == 0

    _ = center.doubt(center.bo, "es", "Nine?")
    _ = center.fay.send(Server.doubts.raise(pantry, "en", 1, "How big?"))
    _ = center.doubt(center.cora, "es", "Eight?")
    _ = center.doubt(center.ana, "en", "Morning?")
    wait(3s)
    expect tab.texts(css(".reason")) == ["Nine?", "How big?", "Eight?", "Morning?"]
    expect tab.texts(css("tbody a"))[..2] == ["Hours in Spanish", "Pantry in English"]
    expect tab.texts(css("nav .badge")) == ["4"]

    tab.click("Withdraw your doubt about Hours in Spanish")
    tab.click("Dismiss bo's doubt about Hours in Spanish")
    tab.type("Your reason", "It's eight")
    tab.click("Dismiss it")
    expect tab.texts(css(".reason")) == ["How big?", "Morning?"]
    expect tab.texts(css("nav .badge")) == ["2"]
  })
}

test "the coordinators' list marks the doubts that are about an original" with test_tabs {
  play(() => {
    center = open_center()
    _ = center.doubt(center.bo, "es", "Nine?")
    _ = center.doubt(center.ana, "en", "Morning?")
    tab = center.cora.open_tab("/doubts")
    expect tab.texts(css(".reason")) == ["Nine?", "Morning?"]
    expect tab.texts(css("tbody .badge")) == ["About an original"]
    expect tab.texts(css("tbody tr:has(.badge) .reason")) == ["Morning?"]

    // The mark goes by each phrase's own original, and outlasts a correction.
    pantry = add_phrase(center.cora, "Pantry", "Traiga una bolsa", code: "es")
    _ = center.fay.send(Server.doubts.raise(pantry, "es", 1, "How big?"))
    center.correct_hours("We open at 9 am")
    wait(3s)
    expect tab.texts(css("tbody tr:has(.badge) .reason")) == ["Morning?", "How big?"]
  })
}

// ## When the raiser or the phrase goes

test "a doubt outlasts its raiser's leaving, its phrase's taking down and a restart"
    with test_tabs {
  play(() => {
    center = center_with_slip()
    (doubt_id, address) = (center.doubt(center.bo, "es", "Nine?"), "/phrases/{center.hours}")
    bo = center.bo.open_tab(address)
    center.cora.send(Server.people.unassign(id_of(center.cora, "bo"), "pt"))
    wait(3s)
    expect not bo.screen().contains("Nine?")
    expect center.bo.send(Server.doubts.of_phrase(center.hours)) fails e and e.kind is :forbidden
    expect center.bo.send(Server.doubts.withdraw(center.hours, "es", doubt_id)) fails e
      and e.kind is :forbidden

    center.cora.send(Server.phrases.take_down(center.hours))
    kill()
    start([])
    (ana, cora) = (center.ana.open_tab("/desk"), center.cora.open_tab("/doubts"))
    for tab in [ana, cora] {
      expect tab.count(css(".reason")) == 0 and tab.count(css("nav .badge")) == 0
      tab.visit(address)
      expect tab.texts(css(".reason")) == ["Nine?"]
    }

    cora.click("Post again")
    ana.visit("/desk")
    expect center.statuses() == [:in_doubt, :waiting, :current]
    expect ana.texts(css(".in_doubt .reason")) == ["Nine?"]
  })
}

test "a phrase that's down gains and closes doubts, and takes them along when it's deleted" {
  play(() => {
    center = center_with_slip()
    (cora, hours) = (center.cora, center.hours)
    cora.send(Server.phrases.take_down(hours))
    seen = Seen.of(cora.send(Server.phrases.get(hours)).details)
    cora.send(Server.doubts.dismiss(hours, "es", center.doubt(center.bo, "es", "Nine?"), "No"))
    _ = center.doubt(center.fay, "es", "Neuf ?")
    expect replies_to(center.bo).is_empty()
    cora.send(Server.phrases.post_again(hours, seen))
    expect replies_to(center.bo) == ["dismissed by cora: No"]
    cora.send(Server.people.unassign(id_of(cora, "bo"), "pt"))
    expect replies_to(center.bo).is_empty()

    cora.send(Server.phrases.take_down(hours))
    cora.send(Server.phrases.delete(hours, Seen.of(cora.send(Server.phrases.get(hours)).versions)))
    expect center.open_doubts().is_empty() and cora.send(Server.history.of_phrase(hours)).is_empty()
  })
}
