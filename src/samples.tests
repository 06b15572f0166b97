import test_tabs { css }
import server/scenarios { wait }
import ./account { signed_in }
import ./center { add_phrase, open_center }
import ./languages { english }
import ./main { play }
import ./overview
import ./people { invited }

with scenarios

const button = "Load sample notices"
const refusal = "No samples were loaded, because this center already has a phrase."

test "the samples aren't offered while there's a phrase, even one that's down" with test_tabs {
  play(() => {
    center = open_center()
    center.cora.send(Server.phrases.take_down(center.hours))
    tab = center.cora.open_tab("/")
    expect tab.is_visible("No notices have been posted yet.") and not tab.is_visible(button)

    tab.visit("/phrases/{center.hours}")
    tab.click("Delete")
    tab.click("Delete it")
    tab.click("Notices")
    expect tab.is_visible(button)
  })
}

test "a late press loads no phrase, language or assignment, and says why" with test_tabs {
  play(() => {
    admin = signed_in("admin")
    admin.send(Server.languages.add(english))
    team = admin.send(Server.people.list())
    tab = admin.open_tab("/")
    tab.set_network(each(:offline, :late_request(5s)))
    tab.click(button)
    id = add_phrase(admin, "Hours", "We open at 9")
    if each(true, false) { admin.send(Server.phrases.take_down(id)) }
    tab.set_network(:ok)
    wait(20s)
    expect tab.has_text(css("#notices"), refusal) and not tab.is_visible(button)
    overview = admin.send(Server.overview.of_phrases())
    expect overview.rows.map(it => it.title) == ["Hours"] and overview.languages == [english]
    expect admin.send(Server.people.list()) == team
  })
}

test "of two coordinators who press at once, only one loads the samples" with test_tabs {
  play(() => {
    admin = signed_in("admin")
    tabs = [admin.open_tab("/"), invited("cora", :coordinator).0.open_tab("/")]
    for tab in tabs {
      tab.set_network(:late_request(2s))
      tab.click(button)
    }

    wait(30s)
    expect tabs.count(tab => tab.has_text(css("body"), refusal)) == 1
    expect admin.send(Server.overview.of_phrases()).rows.size == 5
  })
}
