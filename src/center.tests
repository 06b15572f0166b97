// A small community center, which most scenes start from.
import calls { Edit, ExportCall, Seen }
import server/scenarios { TestClient }
import ../share/status { Status }
import ./chain { Words }
import ./doubts
import ./history
import ./languages { english, french, portuguese, spanish }
import ./people { invited }
import ./phrases { Details }
import ./shown { ShownVersion }
import ./state { Note, Reason, Title }
import ./translations

// The label of the workbench's note, while there's no doubt to answer.
pub const note_field = "Note for other translators (optional)"

// Cora coordinates. Ana writes Spanish, Bo Portuguese and Fay French. `hours` is a phrase's id.
pub data Center { cora: TestClient, ana: TestClient, bo: TestClient, fay: TestClient, hours: Text }

pub const hours_details = Details { title: "Hours", text: "We open at 9" }

// The hours go from English to Spanish to Portuguese, and aren't in French yet.
pub fn open_center(in_spanish: Words = "Abrimos a las 9") -> Center {
  (cora, _) = invited("cora", :coordinator)
  for language in [english, spanish, portuguese, french] {
    cora.send(Server.languages.add(language))
  }

  center = Center {
    ana: translator(cora, "ana", "es"),
    bo: translator(cora, "bo", "pt"),
    fay: translator(cora, "fay", "fr"),
    hours: add_phrase(cora, hours_details.title, hours_details.text),
    cora,
  }

  translate(center.ana, center.hours, "es", "en", in_spanish)
  translate(center.bo, center.hours, "pt", "es", "Abrimos às 9")
  center
}

// The Spanish has a slip, the French is from the English, and all are current.
pub fn center_with_slip() -> Center {
  center = open_center(in_spanish: "Abrimos a las 8")
  translate(center.fay, center.hours, "fr", "en", "Ouvert à 9 h")
  center
}

// Eva writes Spanish too. Few scenes need her or Dan, so those that do add them.
pub fn Center.add_eva(self) -> TestClient { translator(@cora, "eva", "es") }

// Dan coordinates too.
pub fn add_dan() -> TestClient { invited("dan", :coordinator).0 }

pub fn translator(coordinator: TestClient, name: Str, code: Str) -> TestClient {
  (client, id) = invited(name)
  coordinator.send(Server.people.assign(id, code))
  client
}

pub fn add_phrase(coordinator: TestClient, title: Title, text: Words, code: Str = "en") -> Text {
  coordinator.send(Server.phrases.add(Details { title, text }, code))
}

// Corrects a phrase from a screen that's opened now.
pub fn correct(coordinator: TestClient, id: Str, details: Details, note: Note = "") {
  seen = coordinator.send(Server.phrases.get(id)).details
  _ = coordinator.send(Server.phrases.correct(id, Edit.of(seen, details), note))
}

// Cora's correction of the words, under the first title and topic.
pub fn Center.correct_hours(self, text: Words, note: Note = "") {
  correct(@cora, @hours, Details { ..hours_details, text }, note: note)
}

pub fn Center.version(self, code: Str) -> ShownVersion? { version_of(@cora, @hours, code) }

// The statuses of the hours in Spanish, Portuguese and French.
pub fn Center.statuses(self) -> List<Status> {
  ["es", "pt", "fr"].map(code => @version(code)?.status else :missing)
}

// The checks in the history of the hours, oldest first, each as "who: the words".
pub fn Center.checks(self) -> List<Text> {
  events = @cora.send(Server.history.of_phrase(@hours)).reversed()
  events.filter(it => it.deed is :checked).map(it => "{it.author}: {it.text}")
}

// Doubts the hours as they now stand in one language, and returns the doubt's id.
pub fn Center.doubt(self, raiser: TestClient, code: Str, reason: Reason) -> Text {
  raiser.send(Server.doubts.raise(@hours, code, @version(code)?.number else 1, reason))
}

// The open doubts about the hours, oldest first, each as "who: why".
pub fn Center.open_doubts(self) -> List<Text> {
  @cora.send(Server.doubts.of_phrase(@hours)).map(it => "{it.raiser}: {it.reason}")
}

// What someone's desk says became of their doubts, each as "outcome by whom: answer".
pub fn replies_to(raiser: TestClient) -> List<Text> {
  raiser.send(Server.doubts.replies()).map(it => "{it.outcome.name} by {it.closer}: {it.answer}")
}

fn version_of(reader: TestClient, id: Str, code: Str) -> ShownVersion? {
  versions = reader.send(Server.phrases.get(id)).versions
  copy versions.first_where(it => it.language.code == code)
}

// The call that a screen which is opened now would make, however much later it's sent.
pub fn translation(
  writer: TestClient,
  id: Str,
  code: Str,
  source: Str,
  text: Words,
  note: Note = "",
  doubt_ids: List<Text> = [],
) -> ExportCall<Words?> {
  seen_number = version_of(writer, id, source)?.number else 1
  change = Edit.of(version_of(writer, id, code)?.text, some(text))
  Server.translations.save(id, code, source, seen_number, change, note, doubt_ids: doubt_ids)
}

// The call that a dialog which is opened now would make. `position` counts that version's saves,
// from 0.
pub fn putting_back(
  reader: TestClient,
  id: Str,
  code: Str,
  position: Int,
  note: Note = "",
  doubt_ids: List<Text> = [],
) -> ExportCall<Status> {
  events = reader.send(Server.history.of_phrase(id)).reversed()
  saves = events.filter(it => it.language.code == code and it.deed is not (:doubted | :closed(_)))
  seen = version_of(reader, id, code)?.text else panic("it has been saved")
  Server.history.put_back(id, code, saves[position].id, Seen.of(seen), doubt_ids, note)
}

pub fn translate(
  writer: TestClient,
  id: Str,
  code: Str,
  source: Str,
  text: Words,
  note: Note = "",
) {
  _ = writer.send(translation(writer, id, code, source, text, note))
}
