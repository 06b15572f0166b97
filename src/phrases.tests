import server/scenarios
import ./center { open_center }
import ./main { play }

with scenarios

test "only a coordinator adds or corrects a phrase" {
  play(() => {
    center = open_center()
    seen = center.ana.send(Server.phrases.get(center.hours)).details
    correction =
      Server.phrases.correct(center.hours, Edit.of(seen, Details { ..seen, text: "Shut" }), "")
    expect center.ana.send(Server.phrases.add(seen, "es")) fails e and e.kind is :forbidden
    expect center.ana.send(correction) fails e and e.kind is :forbidden
  })
}

test "a correction from an old screen doesn't overwrite a newer one" {
  play(() => {
    center = open_center()
    seen = center.cora.send(Server.phrases.get(center.hours)).details
    center.correct_hours("We open at 10")
    late = Server.phrases.correct(center.hours, Edit.of(seen, Details { ..seen, text: "Shut" }), "")
    expect center.cora.send(late) fails e and e.code == "changed_elsewhere"
    expect center.version("en")?.text == "We open at 10"
  })
}

test "a new title, a new topic or a stray space flags nothing" {
  play(() => {
    center = open_center()
    seen = center.cora.send(Server.phrases.get(center.hours)).details
    typed = Details { title: "Times", topic: :hours, text: "We open at 9 \n" }
    _ = center.cora.send(Server.phrases.correct(center.hours, Edit.of(seen, typed), ""))
    expect center.cora.send(Server.phrases.get(center.hours)).details
      == Details { ..typed, text: "We open at 9" }
    expect center.statuses() == [:current, :current, :missing]
  })
}
