// "Post again" and "Take down", pressed on a screen that may be behind.
import calls { Seen }
import test_tabs { BrowserTab, css }
import server/scenarios { TestClient, wait }
import ./center { Center, add_dan, correct, hours_details, open_center, translate }
import ./main { play }
import ./phrases { Details }

with scenarios

const refusal = "has changed since you saw it, so your press didn't post it"

// Returns Dan, who also coordinates, and Cora's tab on the hours.
fn open_hours() -> (Center, TestClient, BrowserTab) {
  center = open_center()
  tab = center.cora.open_tab("/phrases/{center.hours}")
  (center, add_dan(), tab)
}

fn is_posted(center: Center) -> Bool {
  center.cora.send(Server.phrases.get(center.hours)).is_posted
}

// Presses a button, and comes back online if the tab wasn't.
fn press(tab: BrowserTab, button: Str) {
  tab.click(button)
  tab.set_network(:ok)
  wait(10s)
}

test "Post again refuses a title, a topic or words that weren't shown, and shows them"
    with test_tabs {
  play(() => {
    (center, dan, tab) = open_hours()
    press(tab, "Take down")
    tab.set_network(:offline)
    changed = each(
      Details { ..hours_details, text: "We open at 10" },
      Details { ..hours_details, title: "Times" },
      Details { ..hours_details, topic: :safety },
    )
    correct(dan, center.hours, changed)
    press(tab, "Post again")
    expect not is_posted(center)
    expect tab.has_text(css("#notices"), refusal)
    expect tab.is_visible(changed.title) and tab.is_visible(changed.text)
    expect tab.has_text(css("main"), changed.topic.name)
    press(tab, "Post again")
    expect is_posted(center)
  })
}

test "a new translation doesn't stop Post again" with test_tabs {
  play(() => {
    (center, _, tab) = open_hours()
    press(tab, "Take down")
    tab.set_network(:offline)
    translate(center.ana, center.hours, "es", "en", "Abrimos a las nueve")
    press(tab, "Post again")
    expect is_posted(center)
  })
}

test "an unseen correction doesn't stop Take down" with test_tabs {
  play(() => {
    (center, dan, tab) = open_hours()
    tab.set_network(:offline)
    correct(dan, center.hours, Details { ..hours_details, text: "We open at 10" })
    press(tab, "Take down")
    expect not is_posted(center)
  })
}

test "only a coordinator posts a phrase again" {
  play(() => {
    center = open_center()
    center.cora.send(Server.phrases.take_down(center.hours))
    expect center.ana.send(Server.phrases.post_again(center.hours, Seen.of(hours_details))) fails e
      and e.kind is :forbidden
  })
}

// ## Any order of changing, losing the network and pressing

type Move = new_title | new_topic | new_words | new_spanish | go_offline | open_history | post_again

// A second change of the same kind changes it back.
fn changed_by(details: Details, move: Move) -> Details {
  first = hours_details
  var changed = details
  match move {
    :new_title => changed.title = if details.title == first.title { "Times" } else { first.title }
    :new_topic => changed.topic = if details.topic == first.topic { :safety } else { first.topic }
    else => changed.text = if details.text == first.text { "DRAFT" } else { first.text }
  }

  changed
}

test "Post again posts a phrase just when the screen shows it as it stands" (moves: [Move; 14])
    with test_tabs {
  set_time_limit(2m)
  play(() => {
    (center, dan, tab) = open_hours()
    press(tab, "Take down")
    var saved = hours_details, shown = hours_details, is_online = true
    for turn, move in moves {
      match move {
        :new_title | :new_topic | :new_words => {
          saved = changed_by(saved, move)
          correct(dan, center.hours, saved)
        }
        :new_spanish => translate(center.ana, center.hours, "es", "en", "Abrimos a las 1{turn}")
        :go_offline => {
          tab.set_network(:offline)
          is_online = false
        }
        :open_history => tab.click("History")
        :post_again => {
          expect tab.is_visible(shown.title) and tab.is_visible(shown.text)
          press(tab, "Post again")
          is_online = true
          expect is_posted(center) == (shown == saved)
          if shown == saved { press(tab, "Take down") }
        }
      }

      wait(3s)
      if is_online { shown = saved }
    }
  })
}
