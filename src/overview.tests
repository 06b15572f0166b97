import test_tabs { css }
import server/scenarios
import ./account { signed_in }
import ./center { add_phrase, open_center, translate }
import ./main { play }
import ./people { id_of }

with scenarios

test "the overview has each version's status, with the most flagged phrase first" with test_tabs {
  play(() => {
    center = open_center()
    alarm = add_phrase(center.cora, "Alarm", "Use la escalera", code: "es")
    translate(center.bo, alarm, "pt", "es", "Use a escada")
    translate(center.fay, center.hours, "fr", "es", "Ouvert à 9 h")
    _ = add_phrase(center.cora, "Pantry", "Bring a bag")
    center.correct_hours("We open at 10")

    tab = center.cora.open_tab("/overview")
    expect tab.texts(css(".stats dd")) == ["4", "1", "2", "5"]
    expect tab.texts(css("thead th"))[2..] == ["English", "French", "Portuguese", "Spanish"]
    expect tab.texts(css(".row-link")) == ["Hours", "Alarm", "Pantry"]
    marks = tab.texts(css(".mark"))
    expect marks[..4]
      == ["Original", "Waiting on its source", "Waiting on its source", "Awaiting another look"]
    expect marks[4..8] == ["Not translated yet", "Not translated yet", "Current", "Original"]
    expect tab.texts(css("tbody tr > :nth-child(2)")) == ["3", "0", "0"]
    expect center.ana.send(Server.overview.of_phrases()) fails e and e.kind is :forbidden
  })
}

test "a new server's overview says where to begin" with test_tabs {
  play(() => {
    tab = signed_in("admin").open_tab("/overview")
    expect tab.is_visible("Add a language first") and tab.is_visible("There are no phrases yet.")
  })
}

test "the languages show who translates each, and which is holding up the others" with test_tabs {
  play(() => {
    center = open_center()
    _ = center.add_eva()
    translate(center.fay, center.hours, "fr", "pt", "Ouvert à 9 h")
    translate(
      center.bo,
      add_phrase(center.cora, "Pantry", "Bring a bag"),
      "pt",
      "en",
      "Traga uma sacola",
    )
    center.correct_hours("We open at 10")
    center.cora.send(Server.people.set_disabled(id_of(center.cora, "fay"), true))

    // The rows are English, French, Portuguese and Spanish.
    tab = center.cora.open_tab("/languages")
    columns = [2, 3, 4, 5, 6].map(n => tab.texts(css("tbody tr > :nth-child({n})")).join(" | "))
    expect columns == [
      "Nobody | Nobody | bo | ana, eva",
      "2 | 0 | 1 | 0",
      "0 | 1 | 1 | 1",
      "0 | 1 | 0 | 1",
      "0 | 0 | 0 | 2",
    ]
  })
}
