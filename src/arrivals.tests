// A colleague's words, which arrive in a workbench that's open.
import test_tabs { BrowserTab, css }
import server/scenarios { TestClient, wait }
import ./center { Center, note_field, open_center, translate, translator }
import ./chain { Words }
import ./main { play }
import ./marks { added, marked }

with scenarios

const request = "Read the new words"

// Eva's "Abrimos a las 8" has entered Ana's untouched form. Returns Eva, and Ana's tab.
fn after_evas_words() -> (Center, TestClient, BrowserTab) {
  center = open_center()
  eva = center.add_eva()
  tab = center.ana.open_tab("/phrases/{center.hours}/into/es")
  translate(eva, center.hours, "es", "en", "Abrimos a las 8")
  wait(3s)
  (center, eva, tab)
}

fn press(tab: BrowserTab) {
  wait(3s)
  tab.click("It's still right")
  wait(1s)
}

test "each change of words in an untouched form stops one check" with test_tabs {
  play(() => {
    (center, eva, tab) = after_evas_words()
    expect tab.value("Your Spanish") == "Abrimos a las 8" and marked(tab, "form") == ["9", "8"]
    press(tab)
    expect tab.has_text(css("form"), request) and center.checks().is_empty()

    translate(eva, center.hours, "es", "en", "Abrimos a las nueve")
    press(tab)
    expect tab.has_text(css("form"), request) and center.checks().is_empty()
    expect marked(tab, "form") == ["8", "nueve"]
    press(tab)
    expect center.checks() == ["ana: Abrimos a las nueve"]
  })
}

test "a note that's typed after new words arrive doesn't vouch for them" with test_tabs {
  play(() => {
    (center, _, tab) = after_evas_words()
    tab.type(note_field, "Bien")
    press(tab)
    expect center.checks() == []
    press(tab)
    expect center.checks() == ["ana: Abrimos a las 8"]
  })
}

test "new words can't be checked beside a source that they've left behind" with test_tabs {
  play(() => {
    center = open_center()
    eva = center.add_eva()
    tab = center.ana.open_tab("/phrases/{center.hours}/into/es")
    center.correct_hours("We open at 10")
    translate(eva, center.hours, "es", "en", "Abrimos a las 10")
    press(tab)
    expect tab.has_text(css("form"), request)
    press(tab)
    expect tab.has_text(css("form"), "has already been checked against a newer wording")
    expect center.checks().is_empty() and center.version("es")?.status == :current
  })
}

test "a double click doesn't count as the press after the stop" with test_tabs {
  play(() => {
    (center, _, tab) = after_evas_words()
    tab.double_click("It's still right")
    wait(3s)
    expect tab.has_text(css("form"), request) and center.checks().is_empty()
  })
}

test "several changes before a press are shown together, and stop it once" with test_tabs {
  play(() => {
    (center, eva, tab) = after_evas_words()
    translate(eva, center.hours, "es", "en", "Abrimos a las 7")
    wait(3s)
    expect marked(tab, "form") == ["9", "7"]
    translate(eva, center.hours, "es", "en", "Abrimos a las 9")
    press(tab)
    expect tab.has_text(css("form"), "changed and then changed back") and center.checks().is_empty()
    press(tab)
    expect center.checks() == ["ana: Abrimos a las 9"]
  })
}

test "changes before and after a note is typed stop just one press" with test_tabs {
  play(() => {
    (center, eva, tab) = after_evas_words()
    tab.type(note_field, "Bien")
    translate(eva, center.hours, "es", "en", "Abrimos a las 7")
    press(tab)
    expect center.checks().is_empty()
    press(tab)
    expect center.checks() == ["ana: Abrimos a las 7"]
  })
}

test "new words stop a check again once a translator has given up their own" with test_tabs {
  play(() => {
    (center, eva, tab) = after_evas_words()
    tab.type("Your Spanish", "Abrimos a las nueve")
    translate(eva, center.hours, "es", "en", "Abrimos a las 7")
    wait(3s)
    tab.click("Save correction")
    tab.click("Use theirs")
    expect tab.value("Your Spanish") == "Abrimos a las 7" and marked(tab, "form").is_empty()
    for hour in [6, 5] {
      translate(eva, center.hours, "es", "en", "Abrimos a las {hour}")
      press(tab)
      expect center.checks() == []
    }

    expect marked(tab, "form") == ["6", "5"]
  })
}

test "words that have arrived can be corrected at the first press" with test_tabs {
  play(() => {
    (center, _, tab) = after_evas_words()
    tab.type("Your Spanish", "Abrimos a las nueve")
    tab.click("Save correction")
    expect center.version("es")?.text == "Abrimos a las nueve"
  })
}

test "a first translation that arrives in an empty form stops a check too" with test_tabs {
  play(() => {
    center = open_center()
    tab = center.fay.open_tab("/phrases/{center.hours}/into/fr")
    translate(translator(center.cora, "luc", "fr"), center.hours, "fr", "en", "Ouvert")
    press(tab)
    expect tab.has_text(css("form .difference"), "Ouvert") and center.checks().is_empty()
    press(tab)
    expect center.checks() == ["fay: Ouvert"]
  })
}

test "words that arrive after a press from offline stop the next one" with test_tabs {
  play(() => {
    center = open_center()
    tab = center.ana.open_tab("/phrases/{center.hours}/into/es")
    tab.set_network(:offline)
    translate(center.add_eva(), center.hours, "es", "en", "Abrimos a las 8")
    press(tab)
    tab.set_network(:ok)
    wait(10s)
    expect marked(tab, "form") == ["9", "8"]
    press(tab)
    expect tab.has_text(css("form"), request) and center.checks().is_empty()
    press(tab)
    expect center.checks() == ["ana: Abrimos a las 8"]
  })
}

test "a translator's own words aren't announced while their reply is on its way" with test_tabs {
  play(() => {
    center = open_center()
    tab = center.ana.open_tab("/phrases/{center.hours}/into/es")
    tab.type("Your Spanish", "Abrimos a las nueve ")
    if each(false, true) { tab.reload() }
    tab.set_network(:lost_reply(3))
    tab.click("Save correction")
    for _ in 0..20 {
      expect tab.count(css("form .caution")) == 0
      wait(500ms)
    }

    expect tab.address() == "/phrases/{center.hours}" and tab.is_visible("Abrimos a las nueve")
  })
}

// ## Any order of arriving, typing and pressing

type Move = new_words | colleague_checks | type_note | retype_words | press

test "a check is stopped just when the words have changed since the last press" (moves: [Move; 12])
    with test_tabs {
  set_time_limit(5m)
  play(() => {
    center = open_center()
    (eva, address) = (center.add_eva(), "/phrases/{center.hours}/into/es")
    tab = center.ana.open_tab(address)
    var words: Words = "Abrimos a las 9"
    var is_unread = false
    for turn, move in moves {
      match move {
        :new_words => {
          words = "Abrimos a las 1{turn}"
          translate(eva, center.hours, "es", "en", words)
          is_unread = true
          wait(3s)
          expect added(tab, "form").has("1{turn}")
        }
        :colleague_checks => translate(eva, center.hours, "es", "en", words, note: "Visto")
        :type_note => tab.type(note_field, "Nota {turn}")
        :retype_words => for text in ["A", words[..]] { tab.type("Your Spanish", text) }
        :press => {
          checks = center.checks()
          press(tab)
          expect (tab.address() == address) == is_unread
          if is_unread { expect center.checks() == checks } else { tab.visit(address) }

          is_unread = false
        }
      }
    }
  })
}
