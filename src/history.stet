// Who did what to a phrase. Only the team may read this.
import server/backend { User }
import ./access
import ./account
import ./language { Language }
import ./state { Doubt, DoubtKey, Outcome, State }

pub type Deed =
  | wrote
  | corrected(earlier_text: Text)
  | checked  // They kept the words as they were.
  | doubted
  | closed(ClosedDoubt)

pub data ClosedDoubt { outcome: Outcome, raiser: Text }

// A doubt's events have the wording that it was about, and its reason or its answer as their
// `note`.
pub data Event {
  key id: Text,
  deed: Deed,
  language: Language,
  text: Text,
  number: Int,
  source: Source?,
  author: Text,
  at: Moment,
  note: Text,
}

pub data Source { language_name: Text, number: Int }

// Newest first.
export query of_phrase(user: User, db: State, id: Text) -> List<Event> {
  teammate = access.teammate(db, user)
  saves = access.languages(db).flat_map(language => events_in(db, teammate, id, language))
  of_doubts = teammate.doubts(db, id).flat_map(((key, doubt)) => events_of(db, key, doubt))
  events = saves + of_doubts
  events.sorted_by(it => it.id).reversed()
}

fn events_in(
  db: State,
  teammate: access.Teammate,
  phrase_id: Str,
  language: Language,
) -> List<Event> {
  var events = List<Event>()
  for (id, entry) in teammate.entries(db, phrase_id, language.code) {
    version = entry.version
    events.push(Event {
      id,
      deed: deed(events.last()?.text, version.text),
      language,
      text: version.text,
      number: version.number,
      source: version.basis.map(it => Source {
        language_name: access.language(db, it.language).name,
        number: it.number,
      }),
      author: account.name_of(db, entry.author_id),
      at: entry.at,
      note: entry.note,
    })
  }

  events
}

fn deed(earlier_text: Str?, text: Str) -> Deed {
  earlier = earlier_text else return :wrote
  if earlier == text { :checked } else { :corrected(earlier) }
}

fn events_of(db: State, key: DoubtKey, doubt: Doubt) -> List<Event> {
  (_, code, id) = key
  raising = Event {
    id,
    deed: :doubted,
    language: access.language(db, code),
    text: doubt.version.text,
    number: doubt.version.number,
    source: none,
    author: account.name_of(db, doubt.raiser_id),
    at: doubt.at,
    note: doubt.reason,
  }

  closing = doubt.closing else return [raising]
  closed = Event {
    ..raising,
    id: "{closing.id} {id}",
    deed: :closed(ClosedDoubt { outcome: closing.outcome, raiser: raising.author }),
    author: account.name_of(db, closing.closer_id),
    at: closing.at,
    note: closing.answer,
  }

  [raising, closed]
}
