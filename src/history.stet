// Who did what to a phrase. Only the team may read this.
import server/backend { User }
import ./access
import ./account
import ./language { Language }
import ./state { State }

pub type Deed =
  | wrote
  | corrected(earlier_text: Text)
  | checked  // They kept the words as they were.

pub data Event {
  key id: Text,
  deed: Deed,
  language: Language,
  text: Text,
  number: Int,
  source: Source?,
  author: Text,
  at: Moment,
  note: Text,
}

pub data Source { language_name: Text, number: Int }

// Newest first.
export query of_phrase(user: User, db: State, id: Text) -> List<Event> {
  teammate = access.teammate(db, user)
  events = access.languages(db).flat_map(language => events_in(db, teammate, id, language))
  events.sorted_by(it => it.id).reversed()
}

fn events_in(
  db: State,
  teammate: access.Teammate,
  phrase_id: Str,
  language: Language,
) -> List<Event> {
  var events = List<Event>()
  for (id, entry) in teammate.entries(db, phrase_id, language.code) {
    version = entry.version
    events.push(Event {
      id,
      deed: deed(events.last()?.text, version.text),
      language,
      text: version.text,
      number: version.number,
      source: version.basis.map(it => Source {
        language_name: access.language(db, it.language).name,
        number: it.number,
      }),
      author: account.name_of(db, entry.author_id),
      at: entry.at,
      note: entry.note,
    })
  }

  events
}

fn deed(earlier_text: Str?, text: Str) -> Deed {
  earlier = earlier_text else return :wrote
  if earlier == text { :checked } else { :corrected(earlier) }
}
