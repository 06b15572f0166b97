// The example in README.md, under "Try it". Each paragraph here is one of its steps.
import test_tabs { BrowserTab, css, open_tab }
import server/scenarios
import ./main { play }
import ./marks { marked }

with scenarios

// What the drawing says of each version, from the original down.
fn drawn_chain(tab: BrowserTab) -> Text { tab.texts(css(".chain a > *")).join(", ") }

test "a correction flags a chain of two translations, which are cleared in turn" with test_tabs {
  set_time_limit(2m)
  play(() => {
    tab = open_tab("/")
    tab.click("Volunteer sign-in")
    tab.type("Email", "admin@example.com")
    tab.type("Password", "a-password")
    tab.click("Sign in")

    tab.click("Languages")
    for (name, own_name, code) in [
      ("English", "English", "en"),
      ("Spanish", "Español", "es"),
      ("Portuguese", "Português", "pt"),
    ] {
      tab.click("Add a language")
      tab.type("Name in English", name)
      tab.type("Name in the language itself", own_name)
      tab.type("Code", code)
      tab.click("Save")
    }

    tab.click("People")
    for name in ["Spanish", "Portuguese"] {
      tab.type("Languages of Admin", name)
      tab.click(css("[role=option]", text: name))
    }

    tab.click("Phrases")
    tab.click("Write a phrase")
    tab.type("Title", "Hours")
    tab.type("Wording", "We open at 9")
    tab.click("Post it")

    tab.click("Translate: Hours in Spanish")
    tab.type("Your Spanish", "Abrimos a las 9")
    tab.click("Save translation")

    tab.click("Translate: Hours in Portuguese")
    tab.click("From Spanish")
    tab.type("Your Portuguese", "Abrimos às 9")
    tab.click("Save translation")
    expect drawn_chain(tab) == "English, Original, Spanish, Current, Portuguese, Current"

    tab.click("Correct the original")
    tab.type("Wording", "We open at 10")
    tab.click("Save")
    expect drawn_chain(tab)
      == "English, Original, Spanish, Awaiting another look, Portuguese, Waiting on its source"

    tab.click(css("nav a[href='/desk']"))
    expect marked(tab, ".source_changed") == ["9", "10"]
    tab.click("Review: Hours in Spanish")
    tab.type("Your Spanish", "Abrimos a las 10")
    tab.click("Save correction")

    tab.click("Review: Hours in Portuguese")
    tab.type("Your Portuguese", "Abrimos às 10")
    tab.click("Save correction")
    expect tab.is_visible("2 of 2 current in Spanish and Portuguese")
    tab.click("Notices")
    for name in ["Spanish", "Portuguese"] {
      tab.click(name)
      expect tab.is_visible("1 of 1 current in {name}")
    }
  })
}
