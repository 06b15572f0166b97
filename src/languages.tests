import test_tabs { css }
import server/scenarios { anonymous }
import ./account { joined, signed_in }
import ./center { open_center }
import ./desk
import ./language { Labels }
import ./main { play }

pub const english = Language { code: "en", name: "English", own_name: "English" }
pub const french = Language { code: "fr", name: "French", own_name: "Français" }
pub const portuguese = Language { code: "pt", name: "Portuguese", own_name: "Português" }

pub const spanish = Language {
  code: "es",
  name: "Spanish",
  own_name: "Español",
  labels: Labels { current: "Al día", awaiting: "Pendiente", missing: "Sin traducir" },
}

test "a coordinator adds a language, and then renames it" with scenarios, test_tabs {
  play(() => {
    tab = signed_in("admin").open_tab("/languages")
    tab.click("Add a language")
    tab.type("Name in English", "Arabik")
    tab.type("Name in the language itself", "العربية")
    tab.type("Code", "AR!")
    tab.click("Written from right to left")
    tab.click("Save")
    expect tab.is_visible("Enter a short code in lower case, such as es or zh-hant.")
    tab.type("Code", "ar")
    tab.click("Save")

    tab.click("Edit Arabik")
    tab.type("Name in English", "Arabic")
    tab.click("Save")
    expect tab.texts(css("tbody strong")) == ["Arabic"]
    expect tab.attribute(css("tbody [lang=ar]"), "dir") == "rtl"
  })
}

test "two languages can't share a code or a name, and a code never changes" with scenarios {
  play(() => {
    admin = signed_in("admin")
    admin.send(Server.languages.add(spanish))
    expect admin.send(Server.languages.add(Language { ..french, code: "es" })) fails e
      and e.message == "Spanish already has that code."
    expect admin.send(Server.languages.add(Language { ..french, name: "SPANISH" })) fails e
      and e.message == "There's already a language with that name."
    _ = admin.send(Server.languages.update("es", Edit.of(spanish, Language {
      ..spanish,
      code: "xx",
    })))

    expect anonymous().send(Server.languages.list()) == [spanish]
  })
}

test "a volunteer can't add or edit a language" with scenarios {
  play(() => {
    signed_in("admin").send(Server.languages.add(spanish))
    ana = joined("ana")
    expect ana.send(Server.languages.add(french)) fails e and e.kind is :forbidden
    expect ana.send(Server.languages.update("es", Edit.of(spanish, french))) fails e
      and e.kind is :forbidden
  })
}

test "only an unused language can be removed, and its translators then lose it"
    with scenarios, test_tabs {
  play(() => {
    center = open_center()
    expect center.fay.send(Server.languages.remove("fr")) fails e and e.kind is :forbidden
    expect center.cora.send(Server.languages.remove("pt")) fails e
      and e.message.contains("There are phrases in that language")

    tab = center.cora.open_tab("/languages")
    expect not tab.is_visible("Remove Portuguese")
    tab.click("Remove French")
    tab.click("Remove")
    expect tab.texts(css("tbody strong")) == ["English", "Portuguese", "Spanish"]
    expect center.fay.send(Server.desk.mine()).language_names.is_empty()
  })
}
