// The page's links, which the other scenes mostly skip by opening an address.
import test_tabs { BrowserTab, css, open_tab }
import server/scenarios
import ./account { signed_in }
import ./center { open_center }
import ./main { play }
import ./people { id_of }

with scenarios

test "Notices, in the header, leads to the board" with test_tabs {
  play(() => {
    tab = open_center().ana.open_tab("/desk")
    tab.click("Notices")
    expect tab.address() == "/" and tab.is_visible("We open at 9")
    expect tab.texts(css("header [aria-current=page]")) == ["Notices"]
  })
}

test "the chain offers no link to a version that the history has hidden" with test_tabs {
  play(() => {
    center = open_center()
    tab = center.ana.open_tab("/phrases/{center.hours}")
    tab.click("History")
    expect tab.count(css("a[href='#in-pt']")) == tab.count(css("#in-pt"))
  })
}

// ## Every link

// Presses each link that matches `selector`, on a screen that `open` brings up afresh.
fn follow_links(selector: Str, open: fn() -> BrowserTab) {
  for label in open().texts(css(selector)) {
    tab = open()
    link = css(selector, text: label)
    address = tab.attribute(link, "href") else panic("this link has no address")
    tab.click(link)
    expect tab.address().ends_with(address) and not tab.is_visible("Go to the notices")
    if address.starts_with("#") { expect tab.is_visible(css(address)) }
    tab.close()
  }
}

test "every link that a visitor is shown leads somewhere" with test_tabs {
  set_time_limit(2m)
  play(() => {
    center = open_center()
    address: Text =
      each("/", "/phrases/{center.hours}", "/desk", "/forgot-password", "/reset", "/x")
    follow_links("a", () => open_tab(address))
  })
}

test "every link in the team's header leads somewhere" with test_tabs {
  set_time_limit(2m)
  play(() => {
    admin = signed_in("admin")
    follow_links(".shell > header a", () => admin.open_tab("/account"))
  })
}

test "every link on the team's screens leads somewhere" with test_tabs {
  set_time_limit(5m)
  play(() => {
    center = open_center()
    center.cora.send(Server.people.assign(id_of(center.cora, "cora"), "fr"))
    _ = center.doubt(center.bo, "es", "Nine?")
    phrase: Text = "/phrases/{center.hours}"
    address: Text = each(
      "/desk",
      copy phrase,
      "{phrase}/into/fr",
      "/doubts",
      "/overview",
      "/languages",
      "/people",
      "/account",
    )
    opens_history = address == phrase and each(false, true)
    follow_links("main a", () => {
      tab = center.cora.open_tab(address)
      if opens_history { tab.click("History") }
      tab
    })
  })
}
