import test_tabs { css, open_tab }
import server/scenarios { TestClient, becomes_true }
import ./account { joined, signed_in }
import ./center { add_phrase, open_center, translate }
import ./languages { english, spanish }
import ./main { play }
import ./phrases { Details }
import ./overview

with scenarios

test "a new server's board says that it's empty" with test_tabs {
  play(() => {
    expect open_tab("/").is_visible("No notices have been posted yet.")
  })
}

test "a visitor reads the notices, and their statuses, in their own language" with test_tabs {
  play(() => {
    center = open_center()
    pantry = add_phrase(center.cora, "Pantry", "Bring a bag")
    _ = add_phrase(center.cora, "Alarm", "Use the stairs")
    translate(center.ana, pantry, "es", "en", "Traiga una bolsa")
    center.correct_hours("We open at 10")

    tab = open_tab("/?language=unknown")
    expect tab.texts(css(".wording")) == ["We open at 10", "Bring a bag", "Use the stairs"]
    tab.click("Spanish")
    expect tab.is_visible("1 of 3 current in Spanish")
    expect tab.texts(css("article .badge")) == ["Pendiente", "Al día", "Sin traducir"]
    expect tab.texts(css("article > .wording")) == ["Abrimos a las 9", "Traiga una bolsa"]
    expect tab.texts(css("aside .wording")) == ["We open at 10", "Use the stairs"]

    tab.type("Search", "BOLSA")
    expect tab.texts(css("article h2")) == ["Pantry"]
    tab.type("Search", "zebra")
    expect tab.is_visible("No notice has those words.")
  })
}

test "notices go by topic, and then oldest first" with test_tabs {
  play(() => {
    center = open_center()
    _ = center.cora.send(
      Server.phrases.add(Details { title: "Alarm", topic: :safety, text: "Leave" }, "en")
    )
    _ = add_phrase(center.cora, "Bags", "Bring a bag")
    expect open_tab("/").texts(css("article h2")) == ["Hours", "Bags", "Alarm"]
  })
}

test "an open board follows a correction down the chain" with test_tabs {
  play(() => {
    center = open_center()
    tab = open_tab("/?language=pt")
    expect tab.is_visible("English → Spanish → Portuguese") and tab.is_visible("Current")

    center.correct_hours("We open at 10")
    expect becomes_true(5s, () => tab.is_visible("Awaiting another look"))
    expect tab.texts(css("aside .wording")) == ["We open at 10"]

    translate(center.ana, center.hours, "es", "en", "Abrimos a las 10")
    expect becomes_true(5s, () => tab.texts(css("aside .wording")) == ["Abrimos a las 10"])
    expect tab.is_visible("Awaiting another look")

    translate(center.bo, center.hours, "pt", "es", "Abrimos às 10")
    expect becomes_true(5s, () => tab.is_visible("Current"))
    expect tab.texts(css(".wording")) == ["Abrimos às 10"]
  })
}

test "a coordinator fills an empty board with samples" with test_tabs {
  play(() => {
    expect not joined("ana").open_tab("/").is_visible("Load sample notices")
    tab = signed_in("admin").open_tab("/")
    tab.click("Load sample notices")
    expect becomes_true(30s, () => tab.has_text(css("body"), "The samples are loaded"))
    tab.visit("/?language=ar")
    expect tab.is_visible("3 of 5 current in Arabic")
    expect tab.count(css("article > .wording[lang=ar][dir=rtl]")) == 4
  })
}

test "the samples load in a center whose Spanish has another code" with test_tabs {
  play(() => {
    admin = signed_in("admin")
    admin.send(Server.languages.add(Language { ..spanish, code: "es-mx" }))
    tab = admin.open_tab("/?language=es-mx")
    tab.click("Load sample notices")
    expect becomes_true(30s, () => tab.has_text(css("body"), "The samples are loaded"))
  })
}

// Tries each way in which a center might already have this language, or not.
fn list_somehow(admin: TestClient, language: Language) {
  listed: Language? = each(
    none,
    some(copy language),
    some(Language { ..language, name: "Plain {language.name}" }),
    some(Language {
      ..language,
      code: "{language.code}-us",
      name: "{language.name.upper_ascii()}\u{a0}",
    }),
  )
  if listed is some(own) { admin.send(Server.languages.add(own)) }
}

test "the samples use the languages that a center has, however it has listed them" with test_tabs {
  play(() => {
    admin = signed_in("admin")
    for language in [english, spanish] { list_somehow(admin, language) }
    own = admin.send(Server.languages.list())
    tab = admin.open_tab("/")
    tab.click("Load sample notices")
    expect becomes_true(30s, () => tab.has_text(css("body"), "The samples are loaded"))

    rows = admin.send(Server.overview.of_languages())
    expect rows.size == 8 and own.all(language => rows.any(it => it.language == language))
    expect rows.sum(it => it.current) == 26 and rows.sum(it => it.flagged) == 6
  })
}
