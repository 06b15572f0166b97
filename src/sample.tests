import test_tabs { css }
import server/scenarios
import ./account { joined, signed_in }
import ./main { play }

test "only a coordinator loads the samples, and only into an empty app" with scenarios, test_tabs {
  play(() => {
    (admin, ana) = (signed_in("admin"), joined("ana"))
    expect not ana.open_tab("/").is_visible("Load sample notices")
    expect ana.send(Server.sample.load()) fails e and e.kind is :forbidden

    tab = admin.open_tab("/")
    tab.click("Load sample notices")
    tab.click("Arabic")
    expect tab.is_visible("3 of 5 current in Arabic")
    expect tab.count(css("article > .wording[lang=ar][dir=rtl]")) == 4
    expect admin.send(Server.sample.load()) fails e and e.message.contains("there are no phrases")
  })
}
