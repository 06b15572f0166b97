// The searches on Notices and on Phrases.
import test_tabs { BrowserTab, css, open_tab }
import server/scenarios
import ./account { signed_in }
import ./center { add_phrase, open_center }
import ./language { Language }
import ./main { play }
import ./languages

with scenarios

// A tab on each of the two screens.
data Searches { notices: BrowserTab, phrases: BrowserTab }

// The center has one language, and these titles and wordings.
fn open_searches(phrases: [(Text, Text)]) -> Searches {
  admin = signed_in("admin")
  admin.send(Server.languages.add(Language { code: "bn", name: "Bengali", own_name: "বাংলা" }))
  for (title, text) in phrases { _ = add_phrase(admin, title, text, code: "bn") }

  Searches { notices: open_tab("/?language=bn"), phrases: admin.open_tab("/overview") }
}

// The titles that each search finds, in order.
fn Searches.find(self, typed: Str) -> [List<Text>; 2] {
  for tab in [@notices, @phrases] { tab.type("Search", typed) }

  [@notices.texts(css("article h2")).sorted(), @phrases.texts(css(".row-link")).sorted()]
}

fn Searches.both_find(self, typed: Str, titles: [Text]) -> Bool {
  @find(typed).all(it => it == titles)
}

test "a Bengali word is found in a wording or a title, in either encoding" with test_tabs {
  play(() => {
    (time, title) = ("\u{9b8}\u{9ae}\u{9df}", "B \u{9b8}\u{9ae}\u{9df}")
    searches = open_searches([("A", "খোলার {time}"), (title, "খোলা"), ("C", "বন্ধ")])
    for typed in [time, "\u{9b8}\u{9ae}\u{9af}\u{9bc}"] {
      expect searches.both_find(typed, ["A", title])
    }
  })
}

test "Hindi, Punjabi and Tamil wordings are found by what was typed" with test_tabs {
  play(() => {
    phrases: List<(Text, Text)> = [
      ("Hindi", "\u{95b}"),
      ("Punjabi", "\u{a36}"),
      ("Tamil", "\u{b95}\u{bc6}\u{bbe}"),
    ]
    searches = open_searches(phrases)
    for (title, text) in phrases { expect searches.both_find(text, [title]) }
  })
}

test "two words are found across a line break, with any spaces between them" with test_tabs {
  play(() => {
    searches = open_searches([("Sign", "Closed\ntoday")])
    for typed in ["closed today", "closed  today"] { expect searches.both_find(typed, ["Sign"]) }

    expect searches.both_find("closed tomorrow", [])
  })
}

test "Notices looks for words in a row among what it shows, and Phrases for each in an original"
    with test_tabs {
  play(() => {
    center = open_center()
    _ = add_phrase(center.cora, "Pantry", "Bring a bag")
    searches = Searches {
      notices: open_tab("/?language=es"),
      phrases: center.cora.open_tab("/overview"),
    }

    expect searches.both_find("bring a bag", ["Pantry"])
    expect searches.find("ABRIMOS") == [["Hours"], []]
    expect searches.find("bag bring") == [[], ["Pantry"]]
    expect searches.find("we open") == [[], ["Hours"]]
  })
}

// ## Any letters, spelled in any way

// Each letter can be encoded in either of two ways, and looks like none of the others.
table Letter | one: Str         | other: Str {
  bengali    | "\u{9df}"        | "\u{9af}\u{9bc}"
  hindi      | "\u{95c}"        | "\u{921}\u{93c}"
  punjabi    | "\u{a36}"        | "\u{a38}\u{a3c}"
  tamil      | "\u{b95}\u{bca}" | "\u{b95}\u{bc6}\u{bbe}"
  korean     | "\u{d55c}"       | "\u{1112}\u{1161}\u{11ab}"
  japanese   | "\u{304c}"       | "\u{304b}\u{3099}"
  thai       | "\u{e19}\u{e33}" | "\u{e19}\u{e4d}\u{e32}"
  vietnamese | "\u{1ec7}"       | "e\u{302}\u{323}"
  russian    | "\u{439}"        | "\u{438}\u{306}"
  urdu       | "\u{6c2}"        | "\u{6c1}\u{654}"
  arabic     | "\u{628}"        | "\u{fe91}"
  hebrew     | "\u{5e9}\u{5c1}" | "\u{fb2a}"
}

table Gap   | text: Str {
  space     | " "
  spaces    | "   "
  no_break  | "\u{a0}"
  wide      | " \u{3000}"
  new_line  | "\n"
  paragraph | " \n\n"
}

data Spelling { is_other: [Bool; 4], gap: Gap }

// Two words, of two letters each.
fn Spelling.of(self, letters: [Letter; 4]) -> Text {
  all = List.filled_by(4, i => Text(if @is_other[i] { letters[i].other } else { letters[i].one }))
  "{all[0]}{all[1]}{@gap.text}{all[2]}{all[3]}"
}

test "both searches find the same letters, however each side has encoded and spaced them" (
  letters: [Letter; 4],
  in_title: Spelling,
  in_wording: Spelling,
  in_search: Spelling,
) with test_tabs {
  set_time_limit(5m)
  play(() => {
    title = in_title.of(letters).replace("\n", " ")
    searches = open_searches([(title, "1"), ("Worded", in_wording.of(letters)), ("Other", "2")])

    // A search box has one line, and a browser makes a space of each line break that's pasted.
    typed = in_search.of(letters).replace("\n", " ")
    expect searches.find(typed).all(it => it.size == 2 and not it.has("Other"))
    expect searches.both_find("{typed}z", [])
  })
}
