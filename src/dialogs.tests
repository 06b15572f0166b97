// A dialog's typing is only thrown away on purpose.
import test_tabs { BrowserTab, css }
import server/scenarios
import ./account { signed_in }
import ./center { open_center }
import ./main { play }

with scenarios

fn click_outside(tab: BrowserTab) {
  tab.point_at(css("dialog"), -20.0, -20.0)
  tab.pointer_down()
  tab.pointer_up()
}

test "a click beside a new language's dialog doesn't lose its labels" with test_tabs {
  play(() => {
    tab = signed_in("admin").open_tab("/languages")
    tab.click("Add a language")
    tab.type("How to say “Current”", "Al día")
    click_outside(tab)
    expect tab.value("How to say “Current”") == "Al día"
  })
}

// ## Every field of every dialog

table Opener   | button: Str {
  new_phrase   | "Write a phrase"
  correction   | "Correct the original"
  new_language | "Add a language"
  language     | "Edit Spanish"
  invitation   | "Invite someone"
  doubt        | "Raise a doubt about the Spanish"
  dismissal    | "Dismiss bo's doubt about Hours in English"
  still_right  | "Say it's still right"
  put_back     | "Put this back: cora wrote the English. Wording 1 of the original"
}

fn Opener.address(self, phrase_id: Str) -> Text {
  match self {
    :new_phrase => "/overview"
    :correction | :doubt | :dismissal | :still_right | :put_back => "/phrases/{phrase_id}"
    :new_language | :language => "/languages"
    :invitation => "/people"
  }
}

test "a dialog keeps what's typed in any field, until it's canceled or discarded" with test_tabs {
  set_time_limit(5m)
  play(() => {
    (center, opener) = (open_center(), Opener.all[each(0..Opener.all.size)])
    _ = center.doubt(center.bo, "en", "Morning or evening?")
    center.correct_hours("We open at 10")
    tab = center.cora.open_tab(opener.address(center.hours))
    if opener == :put_back { tab.click("History") }
    tab.click(opener.button)
    fields = tab.texts(css("dialog label:has(textarea, input:not([type=checkbox]))"))
    expect not fields.is_empty()
    for field in fields {
      at_first = tab.value(field)
      tab.type(field, "typed")
      click_outside(tab)
      expect tab.value(field) == "typed"
      tab.press_in(field, "escape")
      tab.click("Keep editing")
      expect tab.value(field) == "typed"

      tab.press_in(field, "escape")
      tab.click("Discard")
      tab.click(opener.button)
      expect tab.value(field) == at_first
    }

    tab.press("escape")
    tab.click(opener.button)
    tab.type(fields[0], "typed")
    tab.click("Cancel")
    expect tab.count(css("dialog")) == 0
  })
}
