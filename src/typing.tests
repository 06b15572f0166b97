import server/scenarios { anonymous }
import ./center { open_center }
import ./language { Labels, Language }
import ./languages { french }
import ./main { play }
import ./phrases { Details }
import ./people
import ./account
import ./board

test "a title, a name or a label that can't be seen is taken for a blank one" with scenarios {
  play(() => {
    (center, mark) = (open_center(), "\u{200f}")
    seen = center.cora.send(Server.phrases.get(center.hours)).details
    untitled = Details { ..seen, title: mark }
    replies = [
      center.cora.post_call(Server.phrases.add(untitled, "en")),
      center.cora.post_call(Server.phrases.correct(center.hours, Edit.of(seen, untitled), "")),
      center.cora.post_call(Server.languages.add(Language {
        code: "ar",
        name: mark,
        own_name: "عربي",
      })),
      center.cora.post_call(Server.languages.update("fr", Edit.of(french, Language {
        ..french,
        own_name: mark,
      }))),
      center.cora.post_call(Server.people.invite(mark, "mal@example.com", :volunteer)),
    ]

    expect replies.all(it => it.contains("Enter something that can be seen."))
    expect anonymous()
      .send(Server.account.join(mark, "mal@example.com", "a-password", none)) fails _

    labeled = Language { ..french, labels: Labels { current: "À jour", awaiting: mark } }
    _ = center.cora.send(Server.languages.update("fr", Edit.of(french, labeled)))
    expect anonymous().send(Server.board.in_language("fr"))?.language.labels
      == Labels { current: "À jour" }
  })
}
