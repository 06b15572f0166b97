// A dialog's typing is only thrown away on purpose.
import test_tabs { BrowserTab, css }
import server/scenarios
import ./account { signed_in }
import ./main { play }

with scenarios

fn click_outside(tab: BrowserTab) {
  tab.point_at(css("dialog"), -20.0, -20.0)
  tab.pointer_down()
  tab.pointer_up()
}

test "a click beside a new language's dialog doesn't lose its labels" with test_tabs {
  play(() => {
    tab = signed_in("admin").open_tab("/languages")
    tab.click("Add a language")
    tab.type("How to say “Current”", "Al día")
    click_outside(tab)
    expect tab.value("How to say “Current”") == "Al día"
  })
}
