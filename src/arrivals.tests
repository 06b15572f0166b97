// A colleague's words, which arrive in a workbench that's open.
import test_tabs { BrowserTab, css }
import server/scenarios { wait }
import ./center { open_center, translate, translator }
import ./chain { Words }
import ./main { play }

with scenarios

const request = "Read the new words"

fn press(tab: BrowserTab) {
  wait(3s)
  tab.click("It's still right")
}

// What the form marks as removed, and then as added.
fn marked(tab: BrowserTab) -> List<Text> { tab.texts(css("form del")) + tab.texts(css("form ins")) }

test "each change of words in an untouched form stops one check" with test_tabs {
  play(() => {
    center = open_center()
    eva = translator(center.cora, "eva", "es")
    tab = center.ana.open_tab("/phrases/{center.hours}/into/es")
    translate(eva, center.hours, "es", "en", "Abrimos a las 8")
    wait(3s)
    expect tab.value("Your Spanish") == "Abrimos a las 8" and marked(tab) == ["9", "8"]
    press(tab)
    expect tab.has_text(css("form"), request) and center.checks().is_empty()

    translate(eva, center.hours, "es", "en", "Abrimos a las nueve")
    press(tab)
    expect tab.has_text(css("form"), request) and center.checks().is_empty()
    expect marked(tab) == ["8", "nueve"]
    press(tab)
    expect center.checks() == ["ana: Abrimos a las nueve"]
  })
}

test "a note that's typed after new words arrive doesn't vouch for them" with test_tabs {
  play(() => {
    center = open_center()
    tab = center.ana.open_tab("/phrases/{center.hours}/into/es")
    translate(translator(center.cora, "eva", "es"), center.hours, "es", "en", "Abrimos a las 8")
    wait(3s)
    tab.type("Note for other translators (optional)", "Bien")
    press(tab)
    expect center.checks() == []
    press(tab)
    expect center.checks() == ["ana: Abrimos a las 8"]
  })
}

test "new words can't be checked beside a source that they've left behind" with test_tabs {
  play(() => {
    center = open_center()
    eva = translator(center.cora, "eva", "es")
    tab = center.ana.open_tab("/phrases/{center.hours}/into/es")
    center.correct_hours("We open at 10")
    translate(eva, center.hours, "es", "en", "Abrimos a las 10")
    press(tab)
    expect tab.has_text(css("form"), request)
    press(tab)
    expect tab.has_text(css("form"), "has already been checked against a newer wording")
    expect center.checks().is_empty() and center.version("es")?.status == :current
  })
}

// ## Any order of arriving, typing and pressing

type Move = new_words | colleague_checks | type_note | retype_words | press

test "a check is stopped just when the words have changed since the last press" (moves: [Move; 12])
    with test_tabs {
  set_time_limit(2m)
  play(() => {
    center = open_center()
    (eva, address) = (translator(center.cora, "eva", "es"), "/phrases/{center.hours}/into/es")
    tab = center.ana.open_tab(address)
    var words: Words = "Abrimos a las 9"
    var is_unread = false, has_typed = false
    for turn, move in moves {
      match move {
        :new_words => {
          words = "Abrimos a las 1{turn}"
          translate(eva, center.hours, "es", "en", words)
          is_unread = true
          wait(3s)
          expect tab.texts(css("form ins")).has("1{turn}") == not has_typed
        }
        :colleague_checks => translate(eva, center.hours, "es", "en", words, note: "Visto")
        :type_note => {
          tab.type("Note for other translators (optional)", "Nota {turn}")
          has_typed = true
        }
        :retype_words => {
          for text in ["A", words[..]] { tab.type("Your Spanish", text) }
          has_typed = true
        }
        :press => {
          checks = center.checks()
          press(tab)
          expect (tab.address() == address) == is_unread
          if is_unread {
            expect center.checks() == checks
          } else {
            tab.visit(address)
            has_typed = false
          }

          is_unread = false
        }
      }
    }
  })
}
