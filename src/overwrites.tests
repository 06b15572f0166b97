// Rule 7 on the page: a colleague saves new words while someone has their own in the box.
import test_tabs { BrowserTab, css }
import server/scenarios { wait }
import ./center { Center, add_dan, correct, hours_details, note_field, open_center, translate }
import ./chain { Words }
import ./main { play }
import ./marks { added }
import ./phrases { Details }

with scenarios

fn pantry(first_word: Str, number: Str) -> Words {
  "{first_word} despensa abre los martes y jueves, de 9 a 12. Traiga sus propias bolsas, un documento de identidad y un comprobante de domicilio. Si no puede venir, llámenos al 555-{number}."
}

fn offers(tab: BrowserTab, button: Str) -> Bool { tab.texts(css("form button")).has(button) }

test "a translator is shown all of a colleague's long wording, each time that it changes"
    with test_tabs {
  play(() => {
    center = open_center(in_spanish: pantry("La", "0100"))
    eva = center.add_eva()
    tab = center.ana.open_tab("/phrases/{center.hours}/into/es")
    tab.type("Your Spanish", pantry("Nuestra", "0100"))
    tab.type(note_field, "Más cálido")
    for number in ["0199", "0177"] {
      translate(eva, center.hours, "es", "en", pantry("La", number))
      wait(3s)
      tab.click("Save correction")
      expect center.version("es")?.text == pantry("La", number)
      expect tab.has_text(css("form"), pantry("La", number)) and added(tab, "form").has(number)
      expect tab.value("Your Spanish") == pantry("Nuestra", "0100")
      expect tab.value(note_field) == "Más cálido"
      if number == "0177" { tab.type("Your Spanish", pantry("Nuestra", number)) }
      tab.click("Keep mine")
    }

    tab.click("Save correction")
    expect center.version("es")?.text == pantry("Nuestra", "0177")
  })
}

fn longest(first: Str, middle: Str, last: Str) -> Words {
  "{first}{" word".repeat(199)} {middle}{" word".repeat(198)} {last}"
}

test "a coordinator can read all of a colleague's longest wording on a phone, and take it"
    with test_tabs {
  set_time_limit(2m)
  play(() => {
    (center, dan) = (open_center(), add_dan())
    dans = longest("Early", "most", "late")
    expect dans.size == 2_000
    center.correct_hours(longest("Early", "some", "last"))
    tab = center.cora.open_tab("/phrases/{center.hours}")
    tab.resize(390, 700)
    tab.click("Correct the original")
    tab.press_in("Wording", "ctrl+a")
    tab.paste("Wording", longest("First", "some", "last"))
    correct(dan, center.hours, Details { ..hours_details, text: dans })
    wait(3s)
    tab.click("Save")
    expect center.version("en")?.text == dans and tab.has_text(css("dialog"), dans)
    expect added(tab, "form") == ["most", "late"]

    // A step fails unless its target can be brought on to the screen.
    expect not tab.overflows_horizontally(css("dialog"))
    for word in added(tab, "form") { tab.click(css("form ins", text: word)) }
    tab.click("Use theirs")
    expect tab.value("Wording") == dans
    tab.click("Cancel")
  })
}

// ## In either form

table Form | box: Str       | button: Str       | code: Str {
  bench    | "Your Spanish" | "Save correction" | "es"
  dialog   | "Wording"      | "Save"            | "en"
}

type Place = Int where 0 <= it <= 2
type Move = colleague_changes(Place) | type_own | press | keep_mine | use_theirs

// The words that change are far apart, so no short quote has two of them.
fn spread(words: [Text]) -> Words { words.join("{" and so on".repeat(17)} ") }

// Each word has two spellings, so a second change to it is a change back.
fn changed(word: Str) -> Text { word.strip_suffix("s") else "{word}s" }

fn Form.open(self, center: Center, text: Words) -> BrowserTab {
  @save_as_colleague(center, text)
  if self == :bench {
    return center.ana.open_tab("/phrases/{center.hours}/into/es")
  }

  tab = center.cora.open_tab("/phrases/{center.hours}")
  tab.click("Correct the original")
  tab
}

// Any other screen is a colleague to this form, even one of the same person's.
fn Form.save_as_colleague(self, center: Center, text: Words) {
  match self {
    :bench => translate(center.ana, center.hours, "es", "en", text)
    :dialog => center.correct_hours(text)
  }
}

test "words that were changed and changed back stop one press" with test_tabs {
  play(() => {
    (center, form) = (open_center(), each(Form.bench, Form.dialog))
    tab = form.open(center, "Door 1")
    tab.type(form.box, "Mine")
    for number in [2, 1] {
      form.save_as_colleague(center, "Door {number}")
      wait(3s)
    }

    tab.double_click(form.button)
    wait(3s)
    expect center.version(form.code)?.text == "Door 1" and added(tab, "form") == ["1"]
    tab.click(form.button)
    expect center.version(form.code)?.text == "Mine"
  })
}

test "a change back takes away the question about the words that it replaced" with test_tabs {
  play(() => {
    (center, form) = (open_center(), each(Form.bench, Form.dialog))
    tab = form.open(center, "Door 1")
    tab.type(form.box, "Mine")
    for number in [2, 1] {
      form.save_as_colleague(center, "Door {number}")
      wait(3s)
      expect not offers(tab, "Use theirs")
      tab.click(form.button)
      wait(1s)
      expect center.version(form.code)?.text == "Door {number}"
      expect offers(tab, "Use theirs") == (number == 2)
    }
  })
}

test "words that only the server had at a press are shown, and stop just that one" with test_tabs {
  play(() => {
    (center, form) = (open_center(), each(Form.bench, Form.dialog))
    tab = form.open(center, pantry("La", "0100"))
    tab.type(form.box, "Mine")
    tab.set_network(:offline)
    form.save_as_colleague(center, pantry("La", "0199"))
    tab.click(form.button)
    tab.set_network(:ok)
    wait(15s)
    expect tab.has_text(css("form"), pantry("La", "0199")) and added(tab, "form") == ["0199"]
    expect center.version(form.code)?.text == pantry("La", "0199")
    tab.click("Keep mine")
    tab.click(form.button)
    expect center.version(form.code)?.text == "Mine"
  })
}

test "words that enter an untouched box are marked, and stay so once it's typed in" with test_tabs {
  play(() => {
    (center, form) = (open_center(), each(Form.bench, Form.dialog))
    tab = form.open(center, pantry("La", "0100"))
    form.save_as_colleague(center, pantry("La", "0199"))
    wait(3s)
    expect tab.value(form.box) == pantry("La", "0199")
    tab.type(form.box, "Mine")
    expect tab.has_text(css("form"), pantry("La", "0199")) and added(tab, "form") == ["0199"]
  })
}

test "a form has each of a colleague's changes whole and marked, and is stopped by it" (
  form: Form,
  moves: [Move; 12],
) with test_tabs {
  set_time_limit(5m)
  play(() => {
    center = open_center()
    var saved: List<Text> = ["door", "hour", "phone"]
    tab = form.open(center, spread(saved))

    // These are what their own words were made from, and what the colleague last replaced.
    var begun_from = copy saved, replaced = copy saved
    var own: Text? = none, has_news = false, is_stop_due = false
    for turn, move in [Move.type_own] + moves[..] {
      match move {
        :colleague_changes(place) => {
          replaced = saved
          saved[place] = changed(saved[place])
          form.save_as_colleague(center, spread(saved))
          if own is none { begun_from = saved } else { (has_news, is_stop_due) = (true, true) }
        }
        :type_own => {
          own = "Mine {turn}"
          tab.type(form.box, "Mine {turn}")
        }
        :press => if own is not none {
          tab.click(form.button)
          if center.version(form.code)?.text != spread(saved) {
            expect not is_stop_due and center.version(form.code)?.text == own
            return
          }

          expect has_news
          is_stop_due = false
        }
        :keep_mine => if offers(tab, "Keep mine") { tab.click("Keep mine") }
        :use_theirs => if offers(tab, "Use theirs") {
          tab.click("Use theirs")
          (own, begun_from, has_news) = (none, saved, false)
        }
      }

      wait(3s)
      expect tab.value(form.box) == (own else spread(saved))
      if has_news {
        expect tab.has_text(css("form"), spread(saved))
        for i, word in saved {
          if word != begun_from[i] or word != replaced[i] { expect added(tab, "form").has(word) }
        }
      }
    }
  })
}
