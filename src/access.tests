import calls { Edit, Seen }
import server/access_test { Customer }
import server/scenarios { Reply, TestClient, anonymous }
import server/two_worlds
import ./account { joined, signed_in }
import ./center {
  Center, add_phrase, open_center, putting_back, translate, translation, translator,
}
import ./chain { Words }
import ./doubts
import ./language { Language }
import ./languages { english }
import ./main { play }
import ./people { invited }
import ./phrases { Details }
import ./shown { ShownVersion }
import ./samples
import ./state { Reason }
import ./translations

// This fails if a user can see or change what's another's, or use what's only for coordinators. It
// finds each export by itself. The list has what's meant for everyone.
test "each route keeps users apart" with scenarios {
  set_time_limit(5m)
  access_test.run(play_in_english, set_up_users, [
    :shared("/_calls/account/join"),
    :shared("/_calls/reset/*"),
    :shared("/_calls/board/*"),
    :shared("/_calls/languages/list"),
    :shared("/_calls/phrases/get"),

    // The whole team reads every phrase, and only their languages keep translators apart.
    :shared("/_calls/desk/*"),
    :shared("/_calls/history/of_phrase"),
    :shared("/_calls/doubts/of_phrase"),
    :shared("/_calls/doubts/raise"),
    :shared_input("/_calls/workbench/open", "id"),
    :shared_input("/_calls/translations/save", "id"),
    :shared_input("/_calls/history/put_back", "id"),
  ])
}

// The test above lets a `:shared` route send anything. This one plays a scene twice, changing only
// a secret, and fails if any route then sends an outsider something different.
test "only coordinators can tell what a member's email address is" with scenarios {
  set_time_limit(5m)
  two_worlds.run(play, worlds => {
    (admin, (bo, _)) = (signed_in("admin"), invited("bo"))
    admin.send(Server.languages.add(english))
    (hours, outsiders) = (
      add_phrase(admin, "Hours", "We open at 9"),
      [bo, translator(admin, "eve", "en"), anonymous()],
    )
    _ = worlds.secretly_either(
      owner: admin,
      outsiders: outsiders,
      () => admin.post_call(Server.people.invite("Ann", "ann@example.com", :volunteer)),
      () => admin.post_call(Server.people.invite("Ann", "amy@example.com", :volunteer)),
    )
    try_as_coordinator(outsiders, hours, admin.send(Server.phrases.get(hours)).versions)
  })
}

test "outsiders can't tell who translated a phrase, or what their note said" with scenarios {
  set_time_limit(5m)
  two_worlds.run(play, worlds => {
    center = open_center()
    luc = translator(center.cora, "luc", "fr")
    outsiders = [joined("mal"), anonymous()]
    _ = worlds.secretly_either(
      owner: center.cora,
      outsiders: outsiders,
      () => center.fay.post_call(
        translation(center.fay, center.hours, "fr", "en", "Ouvert", note: "Facile")
      ),
      () => luc.post_call(translation(luc, center.hours, "fr", "en", "Ouvert", note: "Difficile")),
    )
    try_as_coordinator(
      outsiders,
      center.hours,
      center.cora.send(Server.phrases.get(center.hours)).versions,
    )
  })
}

test "outsiders can't tell who doubted a version, why, or what they were answered" with scenarios {
  set_time_limit(5m)
  two_worlds.run(play, worlds => {
    center = open_center()
    outsiders = [joined("mal"), anonymous()]
    _ = worlds.secretly_either(
      owner: center.cora,
      outsiders: outsiders,
      () => doubt_twice(center, center.bo, "Nove?", "Sim"),
      () => doubt_twice(center, center.fay, "Neuf ?", "Oui"),
    )
    try_as_coordinator(
      outsiders,
      center.hours,
      center.cora.send(Server.phrases.get(center.hours)).versions,
    )
  })
}

// The first doubt stays open, and the second is dismissed.
fn doubt_twice(center: Center, raiser: TestClient, reason: Reason, answer: Reason) -> Reply {
  _ = center.doubt(raiser, "es", reason)
  doubt_id = center.doubt(raiser, "pt", reason)
  center.cora.post_call(Server.doubts.dismiss(center.hours, "pt", doubt_id, answer))
}

test "outsiders can't tell who put a wording back, or what their note said" with scenarios {
  set_time_limit(5m)
  two_worlds.run(play, worlds => {
    center = open_center()
    eva = center.add_eva()
    translate(eva, center.hours, "es", "en", "Abrimos a las 8")
    outsiders = [joined("mal"), anonymous()]
    _ = worlds.secretly_either(
      owner: center.cora,
      outsiders: outsiders,
      () => center.ana.post_call(putting_back(center.ana, center.hours, "es", 0, note: "Eran 9")),
      () => eva.post_call(putting_back(eva, center.hours, "es", 0, note: "Mi error")),
    )
    try_as_coordinator(
      outsiders,
      center.hours,
      center.cora.send(Server.phrases.get(center.hours)).versions,
    )
  })
}

test "outsiders can't tell what a phrase says once it's taken down" with scenarios {
  set_time_limit(5m)
  two_worlds.run(play, worlds => {
    center = open_center()
    _ = add_phrase(center.cora, "Pantry", "Bring a bag")
    center.cora.send(Server.phrases.take_down(center.hours))
    seen = center.cora.send(Server.phrases.get(center.hours))
    outsiders = [joined("mal"), anonymous()]
    change = Edit.of(seen.details, Details { title: "Closing", text: "We close in May" })
    _ = worlds.secretly(owner: center.cora, outsiders: outsiders, () => {
      center.cora.post_call(Server.phrases.correct(center.hours, change, ""))
    })

    // This guess at the versions is right in just one of the worlds.
    try_as_coordinator(outsiders, center.hours, seen.versions)
  })
}

// two_worlds can't make up arguments for these calls, so each scene sends them itself.
fn try_as_coordinator(outsiders: [TestClient], id: Str, versions: List<ShownVersion>) {
  renaming = Edit.of(english, Language { ..english, name: "Plain English" })
  for outsider in outsiders {
    _ = outsider.post_call(Server.phrases.delete(id, Seen.of(versions)))
    _ = outsider.post_call(Server.languages.update("en", renaming))
    _ = outsider.post_call(
      Server.samples.begin([english], Details { title: "Hi", text: "Hi" }, "en")
    )
  }
}

const only_for_the_team = """
  /_calls/* except /_calls/account/* /_calls/reset/* /_calls/session /_calls/sign_out
  /_calls/board/* /_calls/languages/list /_calls/phrases/get /_calls/desk/* /_calls/doubts/replies
  """

// List what a lower role may use after `except`, so that a route that's added later is refused too.
const only_for_admins = """
  /_calls/people/* except /_calls/people/list /_calls/people/invite /_calls/people/withdraw
  /_calls/people/set_disabled /_calls/people/assign /_calls/people/unassign
  """

fn play_in_english(scene: fn()) {
  play(() => {
    signed_in("admin").send(Server.languages.add(english))
    scene()
  })
}

// This is called for each of two users, on one server. If the test can't make an export work, it
// prints a line to add here, and a release waits for that.
fn set_up_users(name: Str) -> Customer {
  (newcomer, signed_out, admin) = (joined("new-{name}"), joined("old-{name}"), signed_in("admin"))
  admin.send(Server.languages.add(Language { code: name, name, own_name: name }))
  user = translator(admin, name, name)
  hello = add_phrase(admin, "Hello", "Hello")
  translate(user, hello, name, "en", "Hello from {name}")
  expect signed_out.post("/_calls/sign_out", "").status() == 204
  ((clerk, _), (leaver, leaver_id)) =
    (invited("clerk-{name}", :coordinator), invited("left-{name}", :coordinator))
  raising = Server.doubts.raise(hello, name, 1, "A doubt from {name}")
  user.send(Server.doubts.withdraw(hello, name, user.send(raising)))
  admin.send(Server.doubts.dismiss(hello, name, user.send(raising), "An answer for {name}"))
  answered: List<Text> = [user.send(raising), admin.send(raising)]
  change = Edit<Words?>.of(some("Hello from {name}"), some("Hi from {name}"))
  _ = user.send(Server.translations.save(hello, name, "en", 1, change, doubt_ids: answered))
  user.send(Server.doubts.clear(hello, name, answered[0]))
  _ = user.send(Server.doubts.raise(hello, name, 2, "Another doubt from {name}"))
  _ = user.send(putting_back(user, hello, name, 0, note: "A note from {name}"))
  translate(user, hello, name, "en", "Hey from {name}")
  Customer {
    people: [user],
    staff: [copy admin, copy clerk],  // They may see every user's data.
    staff_only: [
      "/_calls/people/*", "/_calls/overview/*", "/_calls/languages/add", "/_calls/languages/update",
      "/_calls/languages/remove", "/_calls/phrases/add", "/_calls/phrases/correct",
      "/_calls/phrases/take_down", "/_calls/phrases/post_again", "/_calls/phrases/delete",
      "/_calls/phrases/confirm", "/_calls/samples/*", "/_calls/doubts/dismiss",
      "/_calls/doubts/list", "/_calls/doubts/list_size",
    ],
    refused: [
      (signed_out, "/_calls/account/my_name"),
      (newcomer, only_for_the_team),
      (clerk, only_for_admins),
    ],
    leavers: [(leaver, admin.new_call(Server.people.set_disabled(leaver_id, true)))],
  }
}
