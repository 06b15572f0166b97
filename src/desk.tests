import test_tabs { css, open_tab }
import server/scenarios { becomes_true }
import ./account { join_by_form }
import ./center { add_phrase, center_with_slip, open_center, translate, translator }
import ./main { play }
import ./people { id_of }

with scenarios

test "a correction reaches each desk in turn, in a language that its owner reads" with test_tabs {
  play(() => {
    center = open_center()
    bo = center.bo.open_tab("/desk")
    expect bo.is_visible("There's nothing to do. Thank you!")

    center.correct_hours("We open at ten")
    expect becomes_true(5s, () => bo.texts(css("h2")) == ["On its way to you (1)"])
    expect bo.is_visible("The English has changed since it was put into Spanish")
    expect bo.texts(css("ins")) == ["ten"] and bo.count(css("nav .badge")) == 0

    ana = center.ana.open_tab("/desk")
    expect ana.texts(css("h2")) == ["Needs another look (1)"]
    ana.click("Review: Hours in Spanish")
    ana.type("Your Spanish", "Abrimos a las diez")
    ana.click("Save correction")
    expect ana.address() == "/desk" and ana.is_visible("1 of 1 current in Spanish")

    expect becomes_true(5s, () => bo.texts(css("h2")) == ["Needs another look (1)"])
    expect bo.texts(css("del")) == ["9"] and bo.texts(css("ins")) == ["diez"]
    expect bo.texts(css("nav .badge")) == ["1"]
  })
}

test "a desk has all of its owner's languages, and no others" with test_tabs {
  play(() => {
    center = open_center()
    center.cora.send(Server.people.assign(id_of(center.cora, "bo"), "fr"))
    pantry = add_phrase(center.cora, "Pantry", "Apportez un sac", code: "fr")
    translate(center.ana, pantry, "es", "fr", "Traiga una bolsa")
    translate(center.ana, center.hours, "es", "en", "Abrimos a las nueve")
    center.correct_hours("We open at ten")

    tab = center.bo.open_tab("/desk")
    expect tab.is_visible("1 of 4 current in French and Portuguese")
    expect tab.texts(css(".source_changed h3")) == ["Hours in Portuguese"]
    expect tab.texts(css(".source_changed ins")) == ["nueve", "ten"]
    expect tab.texts(css(".missing h3")) == ["Hours in French", "Pantry in Portuguese"]
    expect tab.texts(css(".missing .wording")) == ["We open at ten", "Traiga una bolsa"]
  })
}

test "a new volunteer is told how to get started" with test_tabs {
  play(() => {
    tab = open_tab("/")
    tab.click("Volunteer sign-in")
    join_by_form(tab, "ann")
    expect tab.has_text(css("main"), "You have no languages yet.")
    tab.click("Account menu")
    tab.click("Sign out")
    expect tab.is_visible("Volunteer sign-in")
  })
}

// ## Doubts

test "a doubted translation heads its translators' desks, and counts once" with test_tabs {
  play(() => {
    center = center_with_slip()
    eva = center.add_eva()
    _ = add_phrase(center.cora, "Pantry", "Bring a bag")
    _ = center.doubt(center.bo, "es", "Nine?")
    _ = center.doubt(center.cora, "es", "Eight?")
    has_changed = each(false, true)
    if has_changed { center.correct_hours("We open at 10") }

    for owner in [center.ana, eva] {
      tab = owner.open_tab("/desk")
      expect tab.texts(css("h2")) == ["In doubt (1)", "To translate (1)"]
      expect tab.texts(css(".reason")) == ["Nine?", "Eight?"]
        and tab.texts(css("nav .badge")) == ["1"]
      expect tab.texts(css(".in_doubt ins")).has("10") == has_changed
    }

    expect center.bo.open_tab("/desk").count(css("nav .badge")) == 0
  })
}

test "a doubt about an original is on nobody's desk" with test_tabs {
  play(() => {
    center = center_with_slip()
    _ = center.doubt(center.ana, "en", "Morning or evening?")
    tab = translator(center.cora, "eve", "en").open_tab("/desk")
    expect tab.is_visible("There's nothing to do. Thank you!") and tab.count(css("nav .badge")) == 0
  })
}
