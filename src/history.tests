import test_tabs { css }
import server/scenarios { anonymous }
import ./account { joined }
import ./center { center_with_slip, open_center, translate, translation }
import ./doubts
import ./main { play }

with scenarios

test "the history says who did what, and which wording they worked from" with test_tabs {
  play(() => {
    center = open_center()
    late = translation(center.fay, center.hours, "fr", "en", "Ouvert à 9 h")
    center.correct_hours("Doors open at 9", note: "Just the style")
    _ = center.fay.send(late)

    // The second of these changes nothing, so it isn't recorded.
    for _ in 0..2 {
      translate(center.ana, center.hours, "es", "en", "Abrimos a las 9")
    }

    tab = center.bo.open_tab("/phrases/{center.hours}")
    tab.click("History")
    expect tab.texts(css("ol strong")) == [
      "ana checked the Spanish",
      "fay wrote the French",
      "cora corrected the English",
      "bo wrote the Portuguese",
      "ana wrote the Spanish",
      "cora wrote the English",
    ]
    expect tab.texts(css("ol small > span"))[..3] == [
      "Wording 1, from English wording 2",
      "Wording 1, from English wording 1",
      "Wording 2 of the original",
    ]
    expect tab.texts(css("del")) == ["We"] and tab.texts(css("ins")) == ["Doors"]
    expect tab.is_visible("Just the style")
  })
}

test "the history is closed to visitors, and to volunteers with no language" with test_tabs {
  play(() => {
    (center, mal) = (open_center(), joined("mal"))
    expect not mal.open_tab("/phrases/{center.hours}").is_visible("History")
    expect mal.send(Server.history.of_phrase(center.hours)) fails e and e.kind is :forbidden
    expect anonymous().send(Server.history.of_phrase(center.hours)) fails e
      and e.kind is :signed_out
  })
}

test "the history has each raising and closing, with what was written" with test_tabs {
  play(() => {
    center = center_with_slip()
    _ = center.doubt(center.bo, "es", "Nine?")
    _ = center.doubt(center.cora, "es", "Eight?")
    tab = center.ana.open_tab("/phrases/{center.hours}/into/es")
    tab.type("Note, as your answer", "La puerta")
    tab.click("It's still right")
    ids = ["en", "pt"].map(code => center.doubt(center.fay, code, "About {code}"))
    center.fay.send(Server.doubts.withdraw(center.hours, "pt", ids[1]))
    center.cora.send(Server.doubts.dismiss(center.hours, "en", ids[0], "It's fine"))
    center.fay.send(Server.doubts.clear(center.hours, "en", ids[0]))

    tab.click("History")
    expect tab.texts(css("ol strong"))[..9].reversed() == [
      "bo doubted the Spanish",
      "cora doubted the Spanish",
      "ana answered bo's doubt: the Spanish is still right",
      "ana answered cora's doubt: the Spanish is still right",
      "ana checked the Spanish",
      "fay doubted the English",
      "fay doubted the Portuguese",
      "fay withdrew their doubt about the Portuguese",
      "cora dismissed fay's doubt about the English",
    ]
    expect tab.texts(css("blockquote")).reversed().join("|")
      == "Nine?|Eight?|La puerta|La puerta|La puerta|About en|About pt|It's fine"
  })
}

test "a correction is shown as two whole wordings, with a line break that went marked too"
    with test_tabs {
  play(() => {
    center = open_center()
    center.correct_hours("We open\nat 9:15")
    center.correct_hours("We open at 10:15")
    tab = center.ana.open_tab("/phrases/{center.hours}")
    tab.click("History")
    expect tab.texts(css("li:first-child .difference p")) == ["We open at 9:15", "We open at 10:15"]
    expect tab.texts(css("li:first-child span del")) == ["9"]
    expect tab.texts(css("li:first-child span ins")).has("10")
    expect tab.count(css("li:first-child del.break")) == 1
  })
}
