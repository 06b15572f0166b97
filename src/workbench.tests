import test_tabs { BrowserTab, css }
import server/scenarios { becomes_true, wait }
import ./center { note_field, open_center, translate }
import ./main { play }
import ./marks { marked }
import ./history

with scenarios

pub fn source_text(tab: BrowserTab) -> Text { tab.texts(css(".source .wording")).join("|") }

fn wait_for_correction(tab: BrowserTab) {
  expect becomes_true(5s, () => tab.is_visible("Work from the new wording"))
  wait(1s)
}

test "a translator sees all that changed since they last looked, and keeps their words"
    with test_tabs {
  play(() => {
    center = open_center()
    center.correct_hours("We open at nine", note: "Spelled out")
    translate(center.ana, center.hours, "es", "en", "Abrimos a las 9")
    center.correct_hours("Gates open at nine", note: "Less chatty")
    center.correct_hours("Doors open at nine", note: "We have no gates")

    tab = center.ana.open_tab("/phrases/{center.hours}/into/es")
    expect tab.texts(css("del")) == ["We"] and tab.texts(css("ins")) == ["Doors"]
    expect tab.texts(css(".note p")) == ["Less chatty", "We have no gates"]
    expect tab.is_visible("New words here will flag Portuguese.")
    expect not tab.is_visible("From Portuguese")
    tab.click("It's still right")
    expect center.statuses() == [:current, :current, :missing]
  })
}

test "a translator is warned of a source that isn't current, and can still use it" with test_tabs {
  play(() => {
    center = open_center()
    center.correct_hours("We open at 10")
    tab = center.fay.open_tab("/phrases/{center.hours}/into/fr")
    expect tab.count(css(".caution")) == 0
    tab.click("From Portuguese")
    expect tab.has_text(css(".caution"), "The Portuguese isn't current.")
    tab.type("Your French", "Ouvert à 9 h")
    tab.click("Save translation")
    expect tab.is_visible("Saved. It won't be current until the Portuguese is.")
  })
}

test "a translator is told if their source was changed and then changed back" with test_tabs {
  play(() => {
    center = open_center()
    center.correct_hours("We open at 10")
    center.correct_hours("We open at 9")
    tab = center.ana.open_tab("/phrases/{center.hours}/into/es")
    expect tab.is_visible("It was changed and then changed back, so it reads as it did.")
  })
}

test "a source that's changed and changed back during the work still flags it" with test_tabs {
  play(() => {
    center = open_center()
    tab = center.ana.open_tab("/phrases/{center.hours}/into/es")
    for hour in [10, 9] { center.correct_hours("We open at {hour}") }

    wait_for_correction(tab)
    expect tab.has_text(css(".source"), "The English was corrected while you were working.")
    expect tab.texts(css(".source .difference > *"))
      == ["Before", "We open at 9", "After", "We open at 9"]
    expect marked(tab, ".source").is_empty()
    tab.click("It's still right")
    expect tab.has_text(css(".toast"), "Saved against the English that you saw.")
    expect center.statuses() == [:source_changed, :waiting, :missing]
  })
}

test "a correction doesn't replace the source that someone is working from" with test_tabs {
  play(() => {
    center = open_center()
    tab = center.fay.open_tab("/phrases/{center.hours}/into/fr")
    tab.type("Your French", "Ouvert à 9 h")
    center.correct_hours("We open at 10")
    wait_for_correction(tab)
    expect source_text(tab) == "We open at 9"
    tab.click("Save translation")
    expect center.version("fr")?.status == :source_changed
    expect tab.has_text(css(".toast"), "Saved against the English that you saw.")
  })
}

test "a translator can move to the new wording, and keeps what they've typed" with test_tabs {
  play(() => {
    center = open_center()
    tab = center.fay.open_tab("/phrases/{center.hours}/into/fr")
    tab.type("Your French", "Ouvert à 9 h")
    center.correct_hours("Doors open at 9")
    wait_for_correction(tab)
    tab.click("Work from the new wording")
    expect source_text(tab) == "Doors open at 9" and tab.value("Your French") == "Ouvert à 9 h"
    tab.click("Save translation")
    expect center.version("fr")?.status == :current
  })
}

test "typing comes back after a reload, but never beside a different wording" with test_tabs {
  play(() => {
    center = open_center()
    tab = center.fay.open_tab("/phrases/{center.hours}/into/fr")
    tab.type("Your French", "Ouvert à 9 h")
    tab.reload()
    expect tab.value("Your French") == "Ouvert à 9 h"

    if each(true, false) {
      center.correct_hours("We open at 10")
    } else {
      tab.click("From Spanish")
    }

    tab.reload()
    expect tab.value("Your French") == "" and tab.has_text(css("#notices"), "Ouvert à 9 h")
  })
}

test "a correction and its note are saved once, whatever the network does" with test_tabs {
  play(() => {
    center = open_center()
    tab = center.ana.open_tab("/phrases/{center.hours}/into/es")
    tab.type("Your Spanish", "Abrimos a las nueve")
    tab.type(note_field, "En letras")
    tab.set_network(each(:lost_request(1), :lost_reply(1), :repeat(5s)))
    tab.click("Save correction")
    wait(45s)
    [change] = center.bo.send(Server.workbench.open(center.hours, "pt")).changes
      else panic("Bo's source has changed")
    expect change.corrections.map(it => it.note) == ["En letras"]
  })
}

test "someone else's workbench says why it won't open" with test_tabs {
  play(() => {
    center = open_center()
    tab = center.bo.open_tab("/phrases/{center.hours}/into/es")
    expect tab.is_visible("You aren't assigned to that language. A coordinator can assign you.")
  })
}

test "words that were typed after a change of source don't come back beside the first one"
    with test_tabs {
  play(() => {
    center = open_center()
    center.correct_hours("We open at 10")
    tab = center.fay.open_tab("/phrases/{center.hours}/into/fr")
    tab.click("From Spanish")
    tab.type("Your French", "Ouvert à 9 h")
    if each(true, false) {
      tab.reload()
    } else {
      tab.click("See the whole chain")
      tab.back()
    }

    expect source_text(tab) == "We open at 10" and tab.value("Your French") == ""
  })
}

test "a save that's held up on its way is still marked against the wording that was seen"
    with test_tabs {
  play(() => {
    center = open_center()
    tab = center.fay.open_tab("/phrases/{center.hours}/into/fr")
    tab.click("From Spanish")
    tab.type("Your French", "Ouvert à 9 h")
    tab.set_network(each(:offline, :late_request(5s)))
    tab.click("Save translation")
    translate(center.ana, center.hours, "es", "en", "Abrimos a las nueve")
    tab.set_network(:ok)
    wait(45s)
    expect center.version("fr")?.text == "Ouvert à 9 h"
    expect center.version("fr")?.status == :source_changed
  })
}

test "It's still right, from an old screen, doesn't cover a later correction" with test_tabs {
  play(() => {
    center = open_center()
    center.correct_hours("Doors open at 9")
    tab = center.ana.open_tab("/phrases/{center.hours}/into/es")
    center.correct_hours("Doors open at 10")
    wait_for_correction(tab)
    tab.click("It's still right")
    expect center.statuses() == [:source_changed, :waiting, :missing]
    bench = center.ana.send(Server.workbench.open(center.hours, "es"))
    expect bench.changes.map(it => it.before) == ["Doors open at 9"]
  })
}

test "a glance at another source doesn't hide a correction to the first" with test_tabs {
  play(() => {
    center = open_center()
    tab = center.fay.open_tab("/phrases/{center.hours}/into/fr")
    tab.type("Your French", "Ouvert à 9 h")
    tab.click("From Spanish")
    center.correct_hours("We open at 10")
    wait(3s)
    tab.click("From English")
    tab.click("Save translation")
    expect center.version("fr")?.status == :source_changed
  })
}

// ## Any order of reading and correcting

table Source | button: Str {
  en         | "From English"
  es         | "From Spanish"
}

type Move = pick(Source) | correct(Source) | take_new_wording

test "a wording that someone has read is only replaced when they ask" (moves: [Move; 8])
    with test_tabs {
  set_time_limit(2m)
  play(() => {
    center = open_center()
    tab = center.fay.open_tab("/phrases/{center.hours}/into/fr")
    tab.type("Your French", "Ouvert")
    var showing = Source.en, has_read = Map<Source, Text>()
    has_read[:en] = "We open at 9"
    for turn, move in moves {
      match move {
        :pick(source) => {
          tab.click(source.button)
          showing = source
        }
        :correct(:en) => center.correct_hours("We open at {turn}")
        :correct(:es) => translate(center.ana, center.hours, "es", "en", "Abrimos a las {turn}")
        :take_new_wording => if tab.is_visible("Work from the new wording") {
          tab.click("Work from the new wording")
          _ = has_read.swap_remove(showing)
        }
      }

      wait(3s)
      saved = center.version(showing.name)?.text else panic("both sources exist")
      if not has_read.has(showing) { has_read[showing] = saved }
      expect source_text(tab) == has_read.get(showing)
      expect tab.is_visible("Work from the new wording") == (has_read.get(showing) != saved)
    }

    tab.click("Save translation")
    events = center.fay.send(Server.history.of_phrase(center.hours))
    basis = events.first_where(it => {
      it.language.name == events[0].source?.language_name and it.number == events[0].source?.number
    })

    expect events[0].text == "Ouvert" and basis?.text == has_read.get(showing)
  })
}
