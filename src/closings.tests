// The ways in which a doubt is closed.
import test_tabs { css }
import server/scenarios { wait }
import ./center { center_with_slip }
import ./doubts
import ./main { play }

with scenarios

// ## Withdrawing and dismissing

test "only its raiser withdraws a doubt, and only a coordinator dismisses one" with test_tabs {
  play(() => {
    center = center_with_slip()
    doubt_id = center.doubt(center.bo, "es", "Eight?")
    withdrawal = Server.doubts.withdraw(center.hours, "es", doubt_id)
    dismissal = Server.doubts.dismiss(center.hours, "es", doubt_id, "No")
    for other in [center.fay, center.ana, center.cora] {
      expect other.send(withdrawal) fails e and e.kind is :forbidden
    }

    for other in [center.fay, center.ana, center.bo] {
      expect other.send(dismissal) fails e and e.kind is :forbidden
    }

    expect center.ana.open_tab("/phrases/{center.hours}").count(css(".doubt button")) == 0
    expect center.open_doubts() == ["bo: Eight?"]

    center.bo.open_tab("/phrases/{center.hours}")
      .click("Withdraw your doubt about Hours in Spanish")
    expect center.statuses() == [:current, :current, :current]

    // A late press is about the first doubt, and not the one that took its place.
    _ = center.doubt(center.bo, "es", "Really eight?")
    expect center.bo.send(withdrawal) fails e and e.message.contains("already been closed")
    expect center.open_doubts() == ["bo: Really eight?"]
  })
}

test "a dismissal needs a reason, and leaves the status to the source" with test_tabs {
  play(() => {
    center = center_with_slip()
    _ = center.doubt(center.bo, "es", "Eight?")
    center.correct_hours("We open at 10")
    tab = center.cora.open_tab("/phrases/{center.hours}")
    tab.click("Dismiss bo's doubt about Hours in Spanish")
    tab.type("Your reason", each("", "\u{200f}"))
    tab.click("Dismiss it")
    expect center.statuses() == [:in_doubt, :waiting, :source_changed]
    tab.type("Your reason", "The hours have changed")
    tab.click("Dismiss it")
    expect center.statuses() == [:source_changed, :waiting, :source_changed]
  })
}

test "a coordinator is told if the doubt was closed while they typed" with test_tabs {
  play(() => {
    center = center_with_slip()
    doubt_id = center.doubt(center.bo, "es", "Eight?")
    tab = center.cora.open_tab("/phrases/{center.hours}")
    tab.click("Dismiss bo's doubt about Hours in Spanish")
    tab.type("Your reason", "It's fine")
    center.bo.send(Server.doubts.withdraw(center.hours, "es", doubt_id))
    wait(3s)
    tab.click("Dismiss it")
    expect tab.has_text(css("dialog"), "already been closed")
  })
}
