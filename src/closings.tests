// The ways in which a doubt is closed.
import calls { Edit }
import tasks
import test_tabs { css }
import server/scenarios { wait }
import ../share/status { Status }
import ./center { center_with_slip, replies_to, translation, translator }
import ./doubts
import ./history
import ./main { play }
import ./phrases
import ./translations

with scenarios

const answer_field = "Note, as your answer"

// ## Withdrawing and dismissing

test "only its raiser withdraws a doubt, and only a coordinator dismisses one" with test_tabs {
  play(() => {
    center = center_with_slip()
    doubt_id = center.doubt(center.bo, "es", "Eight?")
    withdrawal = Server.doubts.withdraw(center.hours, "es", doubt_id)
    dismissal = Server.doubts.dismiss(center.hours, "es", doubt_id, "No")
    for other in [center.fay, center.ana, center.cora] {
      expect other.send(withdrawal) fails e and e.kind is :forbidden
    }

    for other in [center.fay, center.ana, center.bo] {
      expect other.send(dismissal) fails e and e.kind is :forbidden
    }

    expect center.ana.open_tab("/phrases/{center.hours}").count(css(".doubt button")) == 0
    expect center.open_doubts() == ["bo: Eight?"]

    center.bo.open_tab("/phrases/{center.hours}")
      .click("Withdraw your doubt about Hours in Spanish")
    expect center.statuses() == [:current, :current, :current]

    // A late press is about the first doubt, and not the one that took its place.
    _ = center.doubt(center.bo, "es", "Really eight?")
    expect center.bo.send(withdrawal) fails e and e.message.contains("already been closed")
    expect center.open_doubts() == ["bo: Really eight?"] and replies_to(center.bo).is_empty()
  })
}

test "a dismissal needs a reason, and leaves the status to the source" with test_tabs {
  play(() => {
    center = center_with_slip()
    _ = center.doubt(center.bo, "es", "Eight?")
    center.correct_hours("We open at 10")
    tab = center.cora.open_tab("/phrases/{center.hours}")
    tab.click("Dismiss bo's doubt about Hours in Spanish")
    tab.type("Your reason", each("", "\u{200f}"))
    tab.click("Dismiss it")
    expect center.statuses() == [:in_doubt, :waiting, :source_changed]
    tab.type("Your reason", "The hours have changed")
    tab.click("Dismiss it")
    expect center.statuses() == [:source_changed, :waiting, :source_changed]
  })
}

test "a coordinator is told if the doubt was closed while they typed" with test_tabs {
  play(() => {
    center = center_with_slip()
    doubt_id = center.doubt(center.bo, "es", "Eight?")
    tab = center.cora.open_tab("/phrases/{center.hours}")
    tab.click("Dismiss bo's doubt about Hours in Spanish")
    tab.type("Your reason", "It's fine")
    center.bo.send(Server.doubts.withdraw(center.hours, "es", doubt_id))
    wait(3s)
    tab.click("Dismiss it")
    expect tab.has_text(css("dialog"), "already been closed")
  })
}

// ## On the workbench

test "new words close a doubt, and its raiser's desk says so until they clear it" with test_tabs {
  play(() => {
    center = center_with_slip()
    _ = center.doubt(center.bo, "es", "¿No es a las 9?")
    tab = center.ana.open_tab("/phrases/{center.hours}/into/es")
    expect tab.texts(css("form .included .reason")) == ["¿No es a las 9?"]
    tab.type("Your Spanish", "Abrimos a las 9")
    tab.click("Save correction")
    expect center.statuses() == [:current, :source_changed, :current]

    bo = center.bo.open_tab("/desk")
    expect bo.is_visible("Your doubt led to a correction.") and bo.is_visible("¿No es a las 9?")
    bo.click("Clear: Hours in Spanish")
    bo.reload()
    expect bo.texts(css("h2")) == ["Needs another look (1)"]
  })
}

test "It's still right needs a note, and then closes each doubt that the form opened with"
    with test_tabs {
  play(() => {
    center = center_with_slip()
    _ = center.doubt(center.bo, "es", "Nine?")
    _ = center.doubt(center.cora, "es", "Eight?")
    tab = center.ana.open_tab("/phrases/{center.hours}/into/es")
    tab.type(answer_field, each("", "\u{200f}"))
    tab.click("It's still right")
    expect tab.has_text(css("form"), "say why it's still right") and center.checks().is_empty()
    expect center.open_doubts() == ["bo: Nine?", "cora: Eight?"]

    tab.type(answer_field, "La puerta abre a las 8")
    tab.click("It's still right")
    expect center.statuses() == [:current, :current, :current]
    for raiser in [center.bo, center.cora] {
      expect raiser.open_tab("/desk").texts(css(".answer")) == ["La puerta abre a las 8"]
    }

    expect replies_to(center.ana).is_empty() and replies_to(center.fay).is_empty()
  })
}

test "a later doubt outlasts a save, and is shown with the words that it was about" with test_tabs {
  play(() => {
    center = center_with_slip()
    _ = center.doubt(center.bo, "es", "Nine?")
    tab = center.ana.open_tab("/phrases/{center.hours}/into/es")
    is_online = each(true, false)
    if not is_online { tab.set_network(:offline) }
    fays = center.doubt(center.fay, "es", "Neuf ?")
    wait(3s)
    expect tab.is_visible("Take up fay's doubt") == is_online
    tab.type("Your Spanish", "Abrimos a las 9")
    tab.click("Save correction")
    tab.set_network(:ok)
    wait(10s)
    expect center.version("es")?.text == "Abrimos a las 9"
      and center.open_doubts() == ["fay: Neuf ?"]
    expect tab.has_text(css(".toast"), "still in doubt")
    expect tab.texts(css(".doubt .wording")) == ["Abrimos a las 8"]
    expect center.statuses() == [:in_doubt, :source_changed, :current]

    center.fay.send(Server.doubts.withdraw(center.hours, "es", fays))
    expect center.statuses() == [:current, :source_changed, :current]
  })
}

test "a later doubt is closed if it's taken up" with test_tabs {
  play(() => {
    center = center_with_slip()
    tab = center.ana.open_tab("/phrases/{center.hours}/into/es")
    tab.type("Your Spanish", "Abrimos a las 9")
    _ = center.doubt(center.bo, "es", "Nine?")
    _ = center.doubt(center.fay, "es", "Neuf ?")
    wait(3s)
    tab.click("Take up fay's doubt")
    expect tab.texts(css(".included .reason")) == ["Neuf ?"] and center.open_doubts().size == 2
    tab.click("Save correction")
    expect center.open_doubts() == ["bo: Nine?"]
  })
}

test "a save isn't refused for a doubt that has been closed since" with test_tabs {
  play(() => {
    center = center_with_slip()
    doubt_id = center.doubt(center.bo, "es", "Nine?")
    center.correct_hours("We open at 10")
    tab = center.ana.open_tab("/phrases/{center.hours}/into/es")
    tab.set_network(each(:ok, :offline))
    center.cora.send(Server.doubts.dismiss(center.hours, "es", doubt_id, "The hours have changed"))
    wait(3s)
    tab.type("Your Spanish", each("Abrimos a las 10", "Abrimos a las 8"))
    tab.click(css("form .primary"))
    tab.set_network(:ok)
    wait(10s)
    expect center.version("es")?.status == :current
    expect replies_to(center.bo) == ["dismissed by cora: The hours have changed"]
    expect center.cora.send(Server.doubts.clear(center.hours, "es", doubt_id)) fails e
      and e.kind is :forbidden
  })
}

test "a doubt outlasts a check that leaves it out, and one that's refused as late" with test_tabs {
  play(() => {
    center = center_with_slip()
    eva = center.add_eva().open_tab("/phrases/{center.hours}/into/es")
    _ = center.doubt(center.bo, "es", "Nine?")
    ana = center.ana.open_tab("/phrases/{center.hours}/into/es")
    center.correct_hours("We open at 9.")
    wait(3s)
    eva.click("Work from the new wording")
    eva.click("It's still right")
    expect center.checks() == ["eva: Abrimos a las 8"] and center.open_doubts() == ["bo: Nine?"]

    ana.type(answer_field, "La puerta abre a las 8")
    ana.click("It's still right")
    expect ana.has_text(css("form"), "has already been checked against a newer wording")
    expect center.open_doubts() == ["bo: Nine?"]
  })
}

test "a save can't close a doubt about another version" {
  play(() => {
    center = center_with_slip()
    ids = ["en", "pt"].map(code => center.doubt(center.fay, code, "About {code}"))
    change = Edit.of(center.version("es")?.text, some("Abrimos a las 9"))
    _ = center.ana.send(
      Server.translations.save(center.hours, "es", "en", 1, change, doubt_ids: ids)
    )
    confirming = Server.phrases.confirm(center.hours, 1, ids, "Yes")
    expect translator(center.cora, "eve", "en").send(confirming) fails e and e.kind is :forbidden
    expect center.open_doubts() == ["fay: About en", "fay: About pt"]
    center.cora.send(confirming)
    expect center.open_doubts() == ["fay: About pt"]
  })
}

// ## About an original

test "a new title closes nothing, and a coordinator's answer flags nothing" with test_tabs {
  play(() => {
    center = center_with_slip()
    _ = center.doubt(center.ana, "en", "Morning or evening?")
    expect center.statuses() == [:current, :current, :current]
    tab = center.cora.open_tab("/phrases/{center.hours}")
    tab.click("Correct the original")
    tab.type("Title", "Times")
    tab.type("Note for the translators (optional)", each("", "A better title"))
    tab.click("Save")
    expect tab.texts(css("h1")) == ["Times"]
      and center.open_doubts() == ["ana: Morning or evening?"]

    tab.click("Say it's still right")
    tab.type("Your answer", "\u{200f}")
    tab.click("It's still right")
    expect tab.has_text(css("dialog"), "say why it's still right")
    tab.type("Your answer", "Morning")
    tab.click("It's still right")
    expect center.open_doubts().is_empty() and center.statuses() == [:current, :current, :current]
    expect replies_to(center.ana) == ["still_right by cora: Morning"]
  })
}

test "an original's dialogs close the doubts that they opened with, or took up" with test_tabs {
  play(() => {
    center = center_with_slip()
    _ = center.doubt(center.ana, "en", "Morning or evening?")
    (opener, field, button, status) = each(
      ("Correct the original", "Wording", "Save", Status.source_changed),
      ("Say it's still right", "Your answer", "It's still right", Status.current),
    )
    tab = center.cora.open_tab("/phrases/{center.hours}")
    tab.click(opener)
    tab.type(field, "We open at 9 am")
    _ = center.doubt(center.bo, "en", "Which days?")
    _ = center.doubt(center.fay, "en", "Am or pm?")
    wait(3s)
    tab.click("Take up fay's doubt")
    tab.click(button)
    expect center.open_doubts() == ["bo: Which days?"]
    expect center.version("es")?.status == status and center.version("fr")?.status == status
  })
}

test "a coordinator can't say that an original is still right without having seen it"
    with test_tabs {
  play(() => {
    center = center_with_slip()
    _ = center.doubt(center.ana, "en", "Morning or evening?")
    tab = center.cora.open_tab("/phrases/{center.hours}")
    tab.click("Say it's still right")
    center.correct_hours("We open at 10")
    wait(3s)
    tab.type("Your answer", "Morning")
    tab.click("It's still right")
    expect tab.has_text(css("dialog"), "Nothing was saved") and center.open_doubts().size == 1
    tab.click("Go on with the new wording")
    tab.click("It's still right")
    expect center.open_doubts().is_empty() and center.checks() == ["cora: We open at 10"]
  })
}

// ## At the same time

test "a doubt that three people close at once is closed once, and the save goes through" {
  play(() => {
    center = center_with_slip()
    (hours, doubt_id) = (center.hours, center.doubt(center.bo, "es", "Nine?"))
    saving = translation(center.ana, hours, "es", "en", "Abrimos a las 9", doubt_ids: [doubt_id])
    closings = [
      center.ana.new_call(saving),
      center.bo.new_call(Server.doubts.withdraw(hours, "es", doubt_id)),
      center.cora.new_call(Server.doubts.dismiss(hours, "es", doubt_id, "No")),
    ]
    simulate(only: [], () => {
      is_refused = tasks.map_index(3, i => closings[i].send().contains("already been closed"))
      events = center.cora.send(Server.history.of_phrase(hours))
      [closing] = events.filter(it => it.deed is :closed(_)) else panic("it closes once")
      expect is_refused == [false, closing.author != "bo", closing.author != "cora"]
      expect center.statuses() == [:current, :source_changed, :current]
    })
  })
}

test "two doubts that race a correction leave at most one, about the words that were seen" {
  play(() => {
    center = center_with_slip()
    racing = [
      center.bo.new_call(Server.doubts.raise(center.hours, "es", 1, "Nine?")),
      center.bo.new_call(Server.doubts.raise(center.hours, "es", 1, "Eight?")),
      center.ana.new_call(translation(center.ana, center.hours, "es", "en", "Abrimos a las 9")),
    ]
    simulate(only: [], () => {
      has_worked = tasks.map_index(3, i => racing[i].send().status() == 200)
      open = center.cora.send(Server.doubts.list())
      expect has_worked[2] and open.size <= 1 and open.size == has_worked[..2].count(it => it)
      expect open.all(it => it.text == "Abrimos a las 8")
      expect center.version("es")?.status
        == if open.is_empty() { Status.current } else { Status.in_doubt }
    })
  })
}
