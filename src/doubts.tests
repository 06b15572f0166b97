import test_tabs { css, open_tab }
import server/scenarios { anonymous }
import ./account { joined }
import ./center { center_with_slip, open_center, translate }
import ./main { play }
import ./overview

with scenarios

test "outsiders see a doubted version as awaiting another look, beside a current one"
    with test_tabs {
  play(() => {
    center = center_with_slip()
    _ = center.doubt(center.bo, "es", "¿No es a las 9?")
    expect center.statuses() == [:in_doubt, :waiting, :current]

    tab = if each(false, true) { joined("mal").open_tab("/") } else { open_tab("/") }
    for language in ["Spanish", "Portuguese"] {
      tab.click(language)
      expect tab.attribute(css("article .badge"), "data-tip") == "Awaiting another look"
      expect tab.texts(css("aside .wording")) == ["We open at 9"]
    }

    tab.click("All languages of Hours")
    expect tab.texts(css(".versions .badge"))
      == ["Original", "Current", "Awaiting another look", "Waiting on its source"]
    expect not tab.screen().contains("doubt")
  })
}

test "the coordinators' totals count a doubted version as awaiting another look" with test_tabs {
  play(() => {
    center = center_with_slip()
    _ = center.doubt(center.bo, "es", "¿No es a las 9?")
    tab = center.cora.open_tab("/overview")
    expect tab.texts(css(".stats dd")) == ["2", "1", "1", "0"]
    expect tab.texts(css(".mark")) == ["Original", "Current", "Waiting on its source", "In doubt"]
    expect tab.texts(css("tbody tr > :nth-child(2)")) == ["2"]
    expect center.cora.send(Server.overview.of_languages()).map(it => (it.flagged, it.holding_up))
      == [(0, 0), (0, 0), (1, 0), (1, 1)]
  })
}

test "a doubt needs a reason of up to 300 characters" {
  play(() => {
    center = center_with_slip()
    reason: Text = each("", " ", "\u{200f}", "ñ".repeat(301), "ñ".repeat(300))
    body =
      `{"code": "es", "seen_number": 1, ` + "\"id\": \"{center.hours}\", \"reason\": \"{reason}\"}"
    is_valid = reason.char_count() == 300
    expect center.bo.post("/_calls/doubts/raise", body).status() == if is_valid { 200 } else { 400 }
    expect center.open_doubts().is_empty() != is_valid
  })
}

test "a doubt is a teammate's only open one, about a wording that stands" {
  play(() => {
    center = open_center()
    expect center.doubt(joined("mal"), "es", "Hm") fails e and e.kind is :forbidden
    expect center.doubt(anonymous(), "es", "Hm") fails e and e.kind is :signed_out
    expect center.doubt(center.bo, "fr", "Hm") fails e and e.kind is :not_found

    _ = center.doubt(center.bo, "es", "First")
    translate(center.ana, center.hours, "es", "en", "Abrimos a las nueve")
    expect center.doubt(center.bo, "es", "Second") fails e and e.message.contains("already have")
    expect center.cora.send(Server.doubts.raise(center.hours, "es", each(1, 3), "Late")) fails e
      and e.message.contains("has been corrected")

    _ = center.doubt(center.cora, "es", "Mine")
    _ = center.doubt(center.bo, "en", "Elsewhere")
    expect center.open_doubts() == ["bo: First", "cora: Mine", "bo: Elsewhere"]
  })
}
