// The page's links, which the other scenes mostly skip by opening an address.
import test_tabs { BrowserTab, css }
import server/scenarios
import ./center { open_center }
import ./main { play }

with scenarios

test "Notices, in the header, leads to the board" with test_tabs {
  play(() => {
    tab = open_center().ana.open_tab("/desk")
    tab.click("Notices")
    expect tab.address() == "/" and tab.is_visible("We open at 9")
  })
}

test "the chain offers no link to a version that the history has hidden" with test_tabs {
  play(() => {
    center = open_center()
    tab = center.ana.open_tab("/phrases/{center.hours}")
    tab.click("History")
    expect tab.count(css("a[href='#in-pt']")) == tab.count(css("#in-pt"))
  })
}
