// These scenes call the server directly, as anyone could.
import tasks
import server/scenarios { anonymous, kill, start }
import ./account { joined }
import ./center { open_center, translate, translation, translator }
import ./main { play }
import ./people { id_of }

with scenarios

test "a correction flags everything below it, and a restart forgets none of that" {
  play(() => {
    center = open_center()
    translate(center.fay, center.hours, "fr", "en", "Ouvert à 9 h")
    translate(center.ana, center.hours, "es", "en", "Abrimos a las nueve")
    expect center.statuses() == [:current, :source_changed, :current]
    translate(center.bo, center.hours, "pt", "es", "Abrimos às 9")
    center.correct_hours("We open at 10")
    kill()
    start([])
    expect center.statuses() == [:source_changed, :waiting, :source_changed]
  })
}

test "work from an old screen is saved, and marked against the wording that was seen" {
  play(() => {
    center = open_center()
    late = translation(center.fay, center.hours, "fr", "en", "Ouvert à 9 h")
    center.correct_hours("We open at 10")
    _ = center.fay.send(late)
    expect center.version("fr")?.text == "Ouvert à 9 h"
    expect center.version("fr")?.status == :source_changed
  })
}

test "nobody can say that they saw a wording that doesn't exist" {
  play(() => {
    center = open_center()
    for (source, number) in [("en", 2), ("en", 0), ("en", -1), ("de", 1)] {
      forged = Server.translations.save(
        center.hours,
        "fr",
        source,
        number,
        Edit.of(none, some("Ouvert")),
        "",
      )
      expect center.fay.send(forged) fails e and e.message.contains("no such wording")
    }
  })
}

test "only someone who is assigned to a language can change it" {
  play(() => {
    center = open_center()
    in_spanish = translation(center.ana, center.hours, "es", "en", "Cerrado")
    for outsider in [copy center.bo, copy center.cora, joined("mal")] {
      expect outsider.send(in_spanish) fails e
        and e.message.starts_with("You aren't assigned to that language.")
    }

    expect anonymous().send(in_spanish) fails e and e.kind is :signed_out
    center.cora.send(Server.people.unassign(id_of(center.cora, "ana"), "es"))
    expect center.ana.send(in_spanish) fails e and e.kind is :forbidden
    expect center.version("es")?.text == "Abrimos a las 9"
  })
}

test "a translator can't change an original, even in their own language" {
  play(() => {
    center = open_center()
    eve = translator(center.cora, "eve", "en")
    expect translate(eve, center.hours, "en", "es", "Shut") fails e
      and e.message == "That's the original, which only a coordinator can correct."
  })
}

test "of two translators who save the same language at once, one is told of the other" {
  play(() => {
    center = open_center()
    writers = [copy center.fay, translator(center.cora, "luc", "fr")]
    texts: List<Words> = ["Ouvert à 9 h", "Ouverture à 9 h"]
    saves = texts.map(text => translation(center.fay, center.hours, "fr", "en", text))
    simulate(only: [], () => {
      replies = tasks.map_index(2, i => writers[i].post_call(saves[i]))
      winner = replies.find_where(it => it.status() == 200) else panic("neither was saved")
      expect replies[1 - winner].contains("changed_elsewhere")
      expect center.version("fr")?.text == texts[winner]
    })
  })
}

test "two translators who choose each other's language at once don't make a loop" {
  play(() => {
    center = open_center()
    translate(center.fay, center.hours, "fr", "en", "Ouvert à 9 h")
    saves = [
      center.ana.new_call(translation(center.ana, center.hours, "es", "fr", "Abierto a las 9")),
      center.fay.new_call(translation(center.fay, center.hours, "fr", "pt", "On ouvre à 9 h")),
    ]

    simulate(only: [], () => {
      replies = tasks.map_index(2, i => saves[i].send())
      expect replies.count(it => it.status() == 200) == 1
      expect replies.count(it => it.contains("would never reach the original")) == 1
    })
  })
}

test "a translation that races a correction is flagged, whichever is saved first" {
  play(() => {
    center = open_center()
    in_french = translation(center.fay, center.hours, "fr", "en", "Ouvert à 9 h")
    simulate(only: [], () => {
      _ = tasks.map_index(2, i => if i == 0 {
        _ = center.fay.send(in_french)
      } else {
        center.correct_hours("We open at 10")
      })

      expect center.statuses() == [:source_changed, :waiting, :source_changed]
    })
  })
}

test "a correction is saved once, even if the server crashes or its disk fails" {
  set_time_limit(120s)
  play(() => {
    center = open_center()
    correction = translation(center.ana, center.hours, "es", "en", "Abrimos a las nueve")
    same_call = center.ana.with_header("idempotency-key", "correction")
    _ = simulate(() => same_call.post_call(correction))
    _ = same_call.send(correction)
    expect center.version("es")?.number == 2
    expect center.statuses() == [:current, :source_changed, :missing]
  })
}

test "a translation that's only a direction mark is refused" {
  play(() => {
    center = open_center()
    expect translate(center.fay, center.hours, "fr", "en", "\u{200f}") fails e
      and e.message == "Enter the wording, in up to 2,000 characters."
  })
}
