// "It's still right", pressed beside a source that has since been corrected.
import tasks
import test_tabs { css }
import server/scenarios { wait }
import ./center { note_field, open_center, translate, translation, translator }
import ./main { play }
import ./workbench

with scenarios

const refusal = "has already been checked against a newer wording"

test "a late check doesn't undo a newer one, and can be made again from the new wording"
    with test_tabs {
  play(() => {
    center = open_center()
    eva = center.add_eva()
    tab = center.ana.open_tab("/phrases/{center.hours}/into/es")
    tab.set_network(each(:ok, :offline))
    center.correct_hours("We open at 9.")
    translate(eva, center.hours, "es", "en", "Abrimos a las 9")
    tab.type(note_field, "Sin cambios")
    tab.click("It's still right")
    tab.set_network(:ok)
    wait(10s)
    expect center.statuses() == [:current, :current, :missing]
    expect center.checks() == ["eva: Abrimos a las 9"]
    expect tab.has_text(css("form"), refusal) and tab.value(note_field) == "Sin cambios"

    tab.click("Work from the new wording")
    tab.click("It's still right")
    expect center.statuses() == [:current, :current, :missing]
    expect center.checks() == ["eva: Abrimos a las 9", "ana: Abrimos a las 9"]
  })
}

test "a late check doesn't undo one that was made from another source" with test_tabs {
  play(() => {
    center = open_center()
    rui = translator(center.cora, "rui", "pt")
    tab = center.bo.open_tab("/phrases/{center.hours}/into/pt")
    translate(center.ana, center.hours, "es", "en", "Abrimos a las nueve")
    translate(rui, center.hours, "pt", "en", "Abrimos às 9")
    tab.click("It's still right")
    expect center.statuses() == [:current, :current, :missing]
    expect center.version("pt")?.route.last()?.code == "en"
    expect tab.has_text(css("form"), refusal)
  })
}

test "a late check that undoes nothing is saved against the wording that was seen" with test_tabs {
  play(() => {
    center = open_center()
    tab = center.ana.open_tab("/phrases/{center.hours}/into/es")
    center.correct_hours("We open at 10")
    tab.click("It's still right")
    expect tab.has_text(css(".toast"), "Saved against the English that you saw.")
    expect center.statuses() == [:source_changed, :waiting, :missing]
    bench = center.ana.send(Server.workbench.open(center.hours, "es"))
    expect bench.changes.map(it => it.before) == ["We open at 9"]
  })
}

test "late new words are saved against the wording that was seen, even after a newer check"
    with test_tabs {
  play(() => {
    center = open_center()
    eva = center.add_eva()
    tab = center.ana.open_tab("/phrases/{center.hours}/into/es")
    center.correct_hours("We open at 9.")
    translate(eva, center.hours, "es", "en", "Abrimos a las 9")
    tab.type("Your Spanish", "Abrimos a las nueve")
    tab.click("Save correction")
    expect center.version("es")?.text == "Abrimos a las nueve"
    expect center.version("es")?.status == :source_changed
    bench = center.ana.send(Server.workbench.open(center.hours, "es"))
    expect bench.changes.map(it => it.before) == ["We open at 9"]
  })
}

test "a late check that races a newer one flags nothing, even with a stray space" {
  play(() => {
    center = open_center()
    eva = center.add_eva()
    late = translation(center.ana, center.hours, "es", "en", "Abrimos a las 9 ")
    center.correct_hours("We open at 9.")
    newer = translation(eva, center.hours, "es", "en", "Abrimos a las 9")
    checks = [center.ana.new_call(late), eva.new_call(newer)]
    simulate(only: [], () => {
      replies = tasks.map_index(2, i => checks[i].send())
      expect replies[0].status() == 200 or replies[0].contains(refusal)
      expect center.statuses() == [:current, :current, :missing]
    })
  })
}
