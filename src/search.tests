// The searches on Notices and on Phrases.
import test_tabs { BrowserTab, css, open_tab }
import server/scenarios
import ./account { signed_in }
import ./center { add_phrase }
import ./language { Language }
import ./main { play }
import ./languages

with scenarios

// Notices and then Phrases, in a center with one language.
data Searches { notices: BrowserTab, phrases: BrowserTab }

fn open_searches(phrases: [(Text, Text)]) -> Searches {
  admin = signed_in("admin")
  admin.send(Server.languages.add(Language { code: "bn", name: "Bengali", own_name: "বাংলা" }))
  for (title, text) in phrases { _ = add_phrase(admin, title, text, code: "bn") }

  Searches { notices: open_tab("/?language=bn"), phrases: admin.open_tab("/overview") }
}

// The titles that each search finds, in order.
fn Searches.find(self, typed: Str) -> [List<Text>; 2] {
  for tab in [@notices, @phrases] { tab.type("Search", typed) }

  [@notices.texts(css("article h2")).sorted(), @phrases.texts(css(".row-link")).sorted()]
}

fn Searches.both_find(self, typed: Str, titles: [Text]) -> Bool {
  @find(typed).all(it => it == titles)
}

test "a Bengali word is found in a wording or a title, in either encoding" with test_tabs {
  play(() => {
    (time, title) = ("\u{9b8}\u{9ae}\u{9df}", "B \u{9b8}\u{9ae}\u{9df}")
    searches = open_searches([("A", "খোলার {time}"), (title, "খোলা"), ("C", "বন্ধ")])
    for typed in [time, "\u{9b8}\u{9ae}\u{9af}\u{9bc}"] {
      expect searches.both_find(typed, ["A", title])
    }
  })
}

test "Hindi, Punjabi and Tamil wordings are found by what was typed" with test_tabs {
  play(() => {
    phrases: List<(Text, Text)> = [
      ("Hindi", "\u{95b}"),
      ("Punjabi", "\u{a36}"),
      ("Tamil", "\u{b95}\u{bc6}\u{bbe}"),
    ]
    searches = open_searches(phrases)
    for (title, text) in phrases { expect searches.both_find(text, [title]) }
  })
}

test "two words are found across a line break, with any spaces between them" with test_tabs {
  play(() => {
    searches = open_searches([("Sign", "Closed\ntoday")])
    for typed in ["closed today", "closed  today"] { expect searches.both_find(typed, ["Sign"]) }

    expect searches.both_find("closed tomorrow", [])
  })
}
