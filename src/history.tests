import test_tabs { css }
import server/scenarios { anonymous }
import ./account { joined }
import ./center { open_center, translate, translation }
import ./main { play }

with scenarios

test "the history says who did what, and which wording they worked from" with test_tabs {
  play(() => {
    center = open_center()
    late = translation(center.fay, center.hours, "fr", "en", "Ouvert à 9 h")
    center.correct_hours("Doors open at 9", note: "Just the style")
    _ = center.fay.send(late)

    // The second of these changes nothing, so it isn't recorded.
    for _ in 0..2 {
      translate(center.ana, center.hours, "es", "en", "Abrimos a las 9")
    }

    tab = center.bo.open_tab("/phrases/{center.hours}")
    tab.click("History")
    expect tab.texts(css("ol strong")) == [
      "ana checked the Spanish",
      "fay wrote the French",
      "cora corrected the English",
      "bo wrote the Portuguese",
      "ana wrote the Spanish",
      "cora wrote the English",
    ]
    expect tab.texts(css("ol small > span"))[..3] == [
      "Wording 1, from English wording 2",
      "Wording 1, from English wording 1",
      "Wording 2 of the original",
    ]
    expect tab.texts(css("del")) == ["We"] and tab.texts(css("ins")) == ["Doors"]
    expect tab.is_visible("Just the style")
  })
}

test "the history is closed to visitors, and to volunteers with no language" with test_tabs {
  play(() => {
    (center, mal) = (open_center(), joined("mal"))
    expect not mal.open_tab("/phrases/{center.hours}").is_visible("History")
    expect mal.send(Server.history.of_phrase(center.hours)) fails e and e.kind is :forbidden
    expect anonymous().send(Server.history.of_phrase(center.hours)) fails e
      and e.kind is :signed_out
  })
}
