// Rule 7 on the page: a colleague saves new words while someone has a form open for that version.
// site/src/new_words.stet has the code.
import test_tabs { BrowserTab, css }
import server/scenarios { TestClient, wait }
import ./center {
  Center, add_dan, correct, hours_details, note_field, open_center, translate, translator,
}
import ./chain { Words }
import ./main { play }
import ./marks { added, marked }
import ./phrases { Details }
import ./history

with scenarios

// ## While the workbench's box is untouched

const request = "Read the new words"

// Eva's "Abrimos a las 8" has entered Ana's untouched form. Returns Eva, and Ana's tab.
fn after_evas_words() -> (Center, TestClient, BrowserTab) {
  center = open_center()
  eva = center.add_eva()
  tab = center.ana.open_tab("/phrases/{center.hours}/into/es")
  translate(eva, center.hours, "es", "en", "Abrimos a las 8")
  wait(3s)
  (center, eva, tab)
}

fn press_still_right(tab: BrowserTab) {
  wait(3s)
  tab.click("It's still right")
  wait(1s)
}

test "each change of words in an untouched form stops one check" with test_tabs {
  play(() => {
    (center, eva, tab) = after_evas_words()
    expect tab.value("Your Spanish") == "Abrimos a las 8" and marked(tab, "form") == ["9", "8"]
    press_still_right(tab)
    expect tab.has_text(css("form"), request) and center.checks().is_empty()

    translate(eva, center.hours, "es", "en", "Abrimos a las nueve")
    press_still_right(tab)
    expect tab.has_text(css("form"), request) and center.checks().is_empty()
    expect marked(tab, "form") == ["8", "nueve"]
    press_still_right(tab)
    expect center.checks() == ["ana: Abrimos a las nueve"]
  })
}

test "a note that's typed after new words arrive doesn't vouch for them" with test_tabs {
  play(() => {
    (center, _, tab) = after_evas_words()
    tab.type(note_field, "Bien")
    press_still_right(tab)
    expect center.checks() == []
    press_still_right(tab)
    expect center.checks() == ["ana: Abrimos a las 8"]
  })
}

test "new words can't be checked beside a source that they've left behind" with test_tabs {
  play(() => {
    center = open_center()
    eva = center.add_eva()
    tab = center.ana.open_tab("/phrases/{center.hours}/into/es")
    center.correct_hours("We open at 10")
    translate(eva, center.hours, "es", "en", "Abrimos a las 10")
    press_still_right(tab)
    expect tab.has_text(css("form"), request)
    press_still_right(tab)
    expect tab.has_text(css("form"), "has already been checked against a newer wording")
    expect center.checks().is_empty() and center.version("es")?.status == :current
  })
}

test "a double click doesn't count as the press after the stop" with test_tabs {
  play(() => {
    (center, _, tab) = after_evas_words()
    tab.double_click("It's still right")
    wait(3s)
    expect tab.has_text(css("form"), request) and center.checks().is_empty()
  })
}

test "several changes before a press are shown together, and stop it once" with test_tabs {
  play(() => {
    (center, eva, tab) = after_evas_words()
    translate(eva, center.hours, "es", "en", "Abrimos a las 7")
    wait(3s)
    expect marked(tab, "form") == ["9", "7"]
    translate(eva, center.hours, "es", "en", "Abrimos a las 9")
    press_still_right(tab)
    expect tab.has_text(css("form"), "changed and then changed back") and center.checks().is_empty()
    press_still_right(tab)
    expect center.checks() == ["ana: Abrimos a las 9"]
  })
}

test "changes before and after a note is typed stop just one press" with test_tabs {
  play(() => {
    (center, eva, tab) = after_evas_words()
    tab.type(note_field, "Bien")
    translate(eva, center.hours, "es", "en", "Abrimos a las 7")
    press_still_right(tab)
    expect center.checks().is_empty()
    press_still_right(tab)
    expect center.checks() == ["ana: Abrimos a las 7"]
  })
}

test "new words stop a check again once a translator has given up their own" with test_tabs {
  play(() => {
    (center, eva, tab) = after_evas_words()
    tab.type("Your Spanish", "Abrimos a las nueve")
    translate(eva, center.hours, "es", "en", "Abrimos a las 7")
    wait(3s)
    tab.click("Save correction")
    tab.click("Use theirs")
    expect tab.value("Your Spanish") == "Abrimos a las 7" and marked(tab, "form").is_empty()
    for hour in [6, 5] {
      translate(eva, center.hours, "es", "en", "Abrimos a las {hour}")
      press_still_right(tab)
      expect center.checks() == []
    }

    expect marked(tab, "form") == ["6", "5"]
  })
}

test "words that have arrived can be corrected at the first press" with test_tabs {
  play(() => {
    (center, _, tab) = after_evas_words()
    tab.type("Your Spanish", "Abrimos a las nueve")
    tab.click("Save correction")
    expect center.version("es")?.text == "Abrimos a las nueve"
  })
}

test "a first translation that arrives in an empty form stops a check too" with test_tabs {
  play(() => {
    center = open_center()
    tab = center.fay.open_tab("/phrases/{center.hours}/into/fr")
    translate(translator(center.cora, "luc", "fr"), center.hours, "fr", "en", "Ouvert")
    press_still_right(tab)
    expect tab.has_text(css("form .difference"), "Ouvert") and center.checks().is_empty()
    press_still_right(tab)
    expect center.checks() == ["fay: Ouvert"]
  })
}

test "words that arrive after a press from offline stop the next one" with test_tabs {
  play(() => {
    center = open_center()
    tab = center.ana.open_tab("/phrases/{center.hours}/into/es")
    tab.set_network(:offline)
    translate(center.add_eva(), center.hours, "es", "en", "Abrimos a las 8")
    press_still_right(tab)
    tab.set_network(:ok)
    wait(10s)
    expect marked(tab, "form") == ["9", "8"]
    press_still_right(tab)
    expect tab.has_text(css("form"), request) and center.checks().is_empty()
    press_still_right(tab)
    expect center.checks() == ["ana: Abrimos a las 8"]
  })
}

test "a translator's own words aren't announced while their reply is on its way" with test_tabs {
  play(() => {
    center = open_center()
    tab = center.ana.open_tab("/phrases/{center.hours}/into/es")
    tab.type("Your Spanish", "Abrimos a las nueve ")
    if each(false, true) { tab.reload() }
    tab.set_network(:lost_reply(3))
    tab.click("Save correction")
    for _ in 0..20 {
      expect tab.count(css("form .caution")) == 0
      wait(500ms)
    }

    expect tab.address() == "/phrases/{center.hours}" and tab.is_visible("Abrimos a las nueve")
  })
}

type UntouchedMove = new_words | colleague_checks | type_note | retype_words | press

test "a check is stopped just when the words have changed since the last press" (
  moves: [UntouchedMove; 12],
) with test_tabs {
  set_time_limit(5m)
  play(() => {
    center = open_center()
    (eva, address) = (center.add_eva(), "/phrases/{center.hours}/into/es")
    tab = center.ana.open_tab(address)
    var words: Words = "Abrimos a las 9"
    var is_unread = false
    for turn, move in moves {
      match move {
        :new_words => {
          words = "Abrimos a las 1{turn}"
          translate(eva, center.hours, "es", "en", words)
          is_unread = true
          wait(3s)
          expect added(tab, "form").has("1{turn}")
        }
        :colleague_checks => translate(eva, center.hours, "es", "en", words, note: "Visto")
        :type_note => tab.type(note_field, "Nota {turn}")
        :retype_words => for text in ["A", words[..]] { tab.type("Your Spanish", text) }
        :press => {
          checks = center.checks()
          press_still_right(tab)
          expect (tab.address() == address) == is_unread
          if is_unread { expect center.checks() == checks } else { tab.visit(address) }

          is_unread = false
        }
      }
    }
  })
}

// ## While the box has someone's own words

fn pantry(first_word: Str, number: Str) -> Words {
  "{first_word} despensa abre los martes y jueves, de 9 a 12. Traiga sus propias bolsas, un documento de identidad y un comprobante de domicilio. Si no puede venir, llámenos al 555-{number}."
}

fn offers(tab: BrowserTab, button: Str) -> Bool { tab.texts(css("form button")).has(button) }

test "a translator is asked before their words replace a colleague's" with test_tabs {
  play(() => {
    center = open_center()
    eva = center.add_eva()
    tab = center.ana.open_tab("/phrases/{center.hours}/into/es")
    tab.type("Your Spanish", "Abrimos a las nueve")
    translate(eva, center.hours, "es", "en", "Abierto desde las 9")
    wait(2s)
    tab.click("Save correction")
    expect tab.has_text(css("form"), "Abierto desde las 9")
    expect center.version("es")?.text == "Abierto desde las 9"
    tab.click("Keep mine")
    tab.click("Save correction")
    expect center.version("es")?.text == "Abrimos a las nueve"
  })
}

test "a translator is shown all of a colleague's long wording, each time that it changes"
    with test_tabs {
  play(() => {
    center = open_center(in_spanish: pantry("La", "0100"))
    eva = center.add_eva()
    tab = center.ana.open_tab("/phrases/{center.hours}/into/es")
    tab.type("Your Spanish", pantry("Nuestra", "0100"))
    tab.type(note_field, "Más cálido")
    for number in ["0199", "0177"] {
      translate(eva, center.hours, "es", "en", pantry("La", number))
      wait(3s)
      tab.click("Save correction")
      expect center.version("es")?.text == pantry("La", number)
      expect tab.has_text(css("form"), pantry("La", number)) and added(tab, "form").has(number)
      expect tab.value("Your Spanish") == pantry("Nuestra", "0100")
      expect tab.value(note_field) == "Más cálido"
      if number == "0177" { tab.type("Your Spanish", pantry("Nuestra", number)) }
      tab.click("Keep mine")
    }

    tab.click("Save correction")
    expect center.version("es")?.text == pantry("Nuestra", "0177")
  })
}

fn longest(first: Str, middle: Str, last: Str) -> Words {
  "{first}{" word".repeat(199)} {middle}{" word".repeat(198)} {last}"
}

test "a coordinator can read all of a colleague's longest wording on a phone, and take it"
    with test_tabs {
  set_time_limit(2m)
  play(() => {
    (center, dan) = (open_center(), add_dan())
    dans = longest("Early", "most", "late")
    expect dans.size == 2_000
    center.correct_hours(longest("Early", "some", "last"))
    tab = center.cora.open_tab("/phrases/{center.hours}")
    tab.resize(390, 700)
    tab.click("Correct the original")
    tab.press_in("Wording", "ctrl+a")
    tab.paste("Wording", longest("First", "some", "last"))
    correct(dan, center.hours, Details { ..hours_details, text: dans })
    wait(3s)
    tab.click("Save")
    expect center.version("en")?.text == dans and tab.has_text(css("dialog"), dans)
    expect added(tab, "form") == ["most", "late"]

    // A step fails unless its target can be brought on to the screen.
    expect not tab.overflows_horizontally(css("dialog"))
    for word in added(tab, "form") { tab.click(css("form ins", text: word)) }
    tab.click("Use theirs")
    expect tab.value("Wording") == dans
    tab.click("Cancel")
  })
}

test "a colleague's new title isn't new words, though it too stops one press" with test_tabs {
  play(() => {
    (center, dan) = (open_center(), add_dan())
    history = Server.history.of_phrase(center.hours)
    earlier_ids = center.cora.send(history).map(it => it.id)
    tab = center.cora.open_tab("/phrases/{center.hours}")
    tab.click("Correct the original")
    tab.type("Wording", "We open at 10")
    correct(dan, center.hours, Details { ..hours_details, title: "Opening hours" })
    wait(3s)
    expect tab.value("Title") == "Opening hours" and tab.count(css("dialog .caution")) == 0

    tab.click("Save")
    expect center.version("en")?.text == "We open at 9"
    expect tab.has_text(css("dialog"), "has changed since you opened it")
    tab.click("Save")
    expect center.cora.send(Server.phrases.get(center.hours)).details
      == Details { title: "Opening hours", text: "We open at 10" }
    events = center.cora.send(history)
    expect events[0].author == "cora" and events[1..].map(it => it.id) == earlier_ids
  })
}

// ## In either form

table Form | box: Str       | button: Str       | code: Str {
  bench    | "Your Spanish" | "Save correction" | "es"
  dialog   | "Wording"      | "Save"            | "en"
}

type Place = Int where 0 <= it <= 2
type TypedMove = colleague_changes(Place) | type_own | press | keep_mine | use_theirs

// The words that change are far apart, so no short quote has two of them.
fn spread(words: [Text]) -> Words { words.join("{" and so on".repeat(17)} ") }

// Each word has two spellings, so a second change to it is a change back.
fn changed(word: Str) -> Text { word.strip_suffix("s") else "{word}s" }

fn Form.open(self, center: Center, text: Words) -> BrowserTab {
  @save_as_colleague(center, text)
  if self == :bench {
    return center.ana.open_tab("/phrases/{center.hours}/into/es")
  }

  tab = center.cora.open_tab("/phrases/{center.hours}")
  tab.click("Correct the original")
  tab
}

// Any other screen is a colleague to this form, even one of the same person's.
fn Form.save_as_colleague(self, center: Center, text: Words) {
  match self {
    :bench => translate(center.ana, center.hours, "es", "en", text)
    :dialog => center.correct_hours(text)
  }
}

test "words that were changed and changed back stop one press" with test_tabs {
  play(() => {
    (center, form) = (open_center(), each(Form.bench, Form.dialog))
    tab = form.open(center, "Door 1")
    tab.type(form.box, "Mine")
    for number in [2, 1] {
      form.save_as_colleague(center, "Door {number}")
      wait(3s)
    }

    tab.double_click(form.button)
    wait(3s)
    expect center.version(form.code)?.text == "Door 1" and added(tab, "form") == ["1"]
    tab.click(form.button)
    expect center.version(form.code)?.text == "Mine"
  })
}

test "a change back takes away the question about the words that it replaced" with test_tabs {
  play(() => {
    (center, form) = (open_center(), each(Form.bench, Form.dialog))
    tab = form.open(center, "Door 1")
    tab.type(form.box, "Mine")
    for number in [2, 1] {
      form.save_as_colleague(center, "Door {number}")
      wait(3s)
      expect not offers(tab, "Use theirs")
      tab.click(form.button)
      wait(1s)
      expect center.version(form.code)?.text == "Door {number}"
      expect offers(tab, "Use theirs") == (number == 2)
    }
  })
}

test "words that only the server had at a press are shown, and stop just that one" with test_tabs {
  play(() => {
    (center, form) = (open_center(), each(Form.bench, Form.dialog))
    tab = form.open(center, pantry("La", "0100"))
    tab.type(form.box, "Mine")
    tab.set_network(:offline)
    form.save_as_colleague(center, pantry("La", "0199"))
    tab.click(form.button)
    tab.set_network(:ok)
    wait(15s)
    expect tab.has_text(css("form"), pantry("La", "0199")) and added(tab, "form") == ["0199"]
    expect center.version(form.code)?.text == pantry("La", "0199")
    tab.click("Keep mine")
    tab.click(form.button)
    expect center.version(form.code)?.text == "Mine"
  })
}

test "words that enter an untouched box are marked, and stay so once it's typed in" with test_tabs {
  play(() => {
    (center, form) = (open_center(), each(Form.bench, Form.dialog))
    tab = form.open(center, pantry("La", "0100"))
    form.save_as_colleague(center, pantry("La", "0199"))
    wait(3s)
    expect tab.value(form.box) == pantry("La", "0199")
    tab.type(form.box, "Mine")
    expect tab.has_text(css("form"), pantry("La", "0199")) and added(tab, "form") == ["0199"]
  })
}

test "a form has each of a colleague's changes whole and marked, and is stopped by it" (
  form: Form,
  moves: [TypedMove; 12],
) with test_tabs {
  set_time_limit(5m)
  play(() => {
    center = open_center()
    var saved: List<Text> = ["door", "hour", "phone"]
    tab = form.open(center, spread(saved))

    // These are what their own words were made from, and what the colleague last replaced.
    var begun_from = copy saved, replaced = copy saved
    var own: Text? = none, has_news = false, is_stop_due = false
    for turn, move in [TypedMove.type_own] + moves[..] {
      match move {
        :colleague_changes(place) => {
          replaced = saved
          saved[place] = changed(saved[place])
          form.save_as_colleague(center, spread(saved))
          if own is none { begun_from = saved } else { (has_news, is_stop_due) = (true, true) }
        }
        :type_own => {
          own = "Mine {turn}"
          tab.type(form.box, "Mine {turn}")
        }
        :press => if own is not none {
          tab.click(form.button)
          if center.version(form.code)?.text != spread(saved) {
            expect not is_stop_due and center.version(form.code)?.text == own
            return
          }

          expect has_news
          is_stop_due = false
        }
        :keep_mine => if offers(tab, "Keep mine") { tab.click("Keep mine") }
        :use_theirs => if offers(tab, "Use theirs") {
          tab.click("Use theirs")
          (own, begun_from, has_news) = (none, saved, false)
        }
      }

      wait(3s)
      expect tab.value(form.box) == (own else spread(saved))
      if has_news {
        expect tab.has_text(css("form"), spread(saved))
        for i, word in saved {
          if word != begun_from[i] or word != replaced[i] { expect added(tab, "form").has(word) }
        }
      }
    }
  })
}
