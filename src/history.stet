// Who did what to a phrase, and putting an earlier wording back. Only the team may read this.
import calls { Seen }
import server/backend { Tx, User }
import ../share/status { Status }
import ./access
import ./account
import ./chain { Basis, Chain, Words }
import ./doubts
import ./language { Language }
import ./state { Closing, Doubt, DoubtKey, Entry, Note, Outcome, Phrase, State }
import ./typing { has_ink }

pub type Deed =
  | wrote
  | corrected(earlier_text: Text)
  | put_back(number: Int, earlier_text: Text)
  | checked  // They kept the words as they were.
  | doubted
  | closed(ClosedDoubt)

pub data ClosedDoubt { outcome: Outcome, raiser: Text }

// A doubt's events have the wording that it was about, and its reason or its answer as their
// `note`.
pub data Event {
  key id: Text,
  deed: Deed,
  language: Language,
  text: Text,
  number: Int,
  source: Source?,
  author: Text,
  at: Moment,
  note: Text,
  may_put_back: Bool = false,
}

pub data Source { language_name: Text, number: Int }

// Newest first.
export query of_phrase(user: User, db: State, id: Text) -> List<Event> {
  teammate = access.teammate(db, user)
  saves = access.languages(db).flat_map(language => save_events(db, user, teammate, id, language))
  of_doubts = teammate.doubts(db, id).flat_map(((key, doubt)) => doubt_events(db, key, doubt))
  events = saves + of_doubts
  events.sorted_by(it => it.id).reversed()
}

// One event for each save of a version, oldest first.
fn save_events(
  db: State,
  user: User,
  teammate: access.Teammate,
  phrase_id: Str,
  language: Language,
) -> List<Event> {
  text_now = db.versions.get((phrase_id, language.code))?.text
  may_change = access.may_change(db, user, phrase_id, language.code)
  var events = List<Event>()
  for (id, entry) in teammate.entries(db, phrase_id, language.code) {
    version = entry.version
    events.push(Event {
      id,
      deed: deed(events.last()?.text, entry),
      language,
      text: version.text,
      number: version.number,
      source: version.basis.map(it => Source {
        language_name: access.language(db, it.language).name,
        number: it.number,
      }),
      author: account.name_of(db, entry.author_id),
      at: entry.at,
      note: entry.note,
      may_put_back: may_change and text_now != version.text,
    })
  }

  events
}

fn deed(earlier_text: Str?, entry: Entry) -> Deed {
  earlier = earlier_text else return :wrote
  if entry.put_back is some(number) { return :put_back(number, earlier) }
  if earlier == entry.version.text { :checked } else { :corrected(earlier) }
}

// A doubt's raising, and its closing if it has one.
fn doubt_events(db: State, key: DoubtKey, doubt: Doubt) -> List<Event> {
  (_, code, id) = key
  raising = Event {
    id,
    deed: :doubted,
    language: access.language(db, code),
    text: doubt.version.text,
    number: doubt.version.number,
    source: none,
    author: account.name_of(db, doubt.raiser_id),
    at: doubt.at,
    note: doubt.reason,
  }

  closing = doubt.closing else return [raising]
  closed = Event {
    ..raising,
    id: "{closing.id} {id}",
    deed: :closed(ClosedDoubt { outcome: closing.outcome, raiser: raising.author }),
    author: account.name_of(db, closing.closer_id),
    at: closing.at,
    note: closing.answer,
  }

  [raising, closed]
}

// ## Putting a wording back

// Corrects a version to the words of one of its entries, and to the source wording that they were
// made from. `seen` is the words that this replaces, and `doubt_ids` names the doubts that it
// answers. Returns the version's status.
export mutation put_back(
  user: User,
  edit db: State,
  edit tx: Tx,
  id: Text,
  code: Text,
  entry_id: Text,
  seen: Seen<Words>,
  doubt_ids: List<Text>,
  note: Note,
) -> Status {
  spec earlier = state.recorded((old db).history.row((id, code, entry_id)))
  spec replaced = (old db).versions.row((id, code))

  claim succeeds
    == (access.is_writer(old db, user, id, code)
      and earlier is some(then)
      and replaced?.text == seen.value
      and then.text != seen.value
      and has_ink(then.text)
      and if then.basis is some(source) { (old db).chain(id).can_translate(code, source.language) })

  // Rule 5.
  claim if succeeds {
    earlier is some(then)
      and replaced is some(was)
      and db.versions.row((id, code)) is some(saved)
      and saved.text == then.text
      and saved.basis == then.basis
      and saved.number == was.number + 1
      and db.has_entry(id, code, Entry {
        version: saved,
        author_id: tx.user_id,
        at: tx.now,
        note,
        put_back: then.number,
      })
  }

  claim db.versions.differs_only_at(old db.versions, (id, code))
  claim identical(db.phrases, old db.phrases)
  claim identical(db.last_sources, old db.last_sources)
  claim if succeeds { result == db.true_status(id, code) }
  claim if succeeds {
    doubts.closes_just(old db, db, id, code, doubt_ids, doubts.closing_by(tx, :corrected, note))
  }

  // Words that were made from an outdated wording are never passed off as current.
  claim if succeeds
      and earlier?.basis is some(source)
      and (old db).versions.row((id, source.language))?.number != source.number {
    result != :current
  }

  claim if succeeds and (old db).is_valid() { db.is_valid() }
  claim if succeeds { state.adds_true_entries(old db, db, tx) }

  phrase = access.phrase_to_change(db, user, id, code)
  teammate = access.teammate(db, user)
  chosen = teammate.entry(db, (id, code, entry_id))?.version
    else fail calls.not_found("That entry isn't in this version's history.")
  chain = db.chain(id)
  text_now = chain.versions.get(code)?.text else panic("an entry goes with its version")

  // Otherwise this would be a check, which could flag a version that's current.
  if chosen.text == text_now {
    fail calls.invalid("Nothing was saved, because this version already has those words.")
  }

  seen.check_unchanged(
    text_now,
    message: "Nothing was saved, because this wording has been corrected. Read the new one, and go on with it if you still want the earlier one back.",
  )

  // An early release let such words be saved.
  if not has_ink(chosen.text) {
    fail calls.invalid("That wording has nothing to see, so it can't be put back.")
  }

  check_source(chain, phrase, code, chosen.basis)
  closing = Closing(edit tx, :corrected, note)
  doubts.close_by_save(teammate, edit db, id, code, doubt_ids, closing)
  db.save_version(edit tx, id, code, chosen.text, chosen.basis, note, put_back: chosen.number)
  if chosen.basis is some(source) {
    proof state.checked_source_leads_back(
      chain, db.versions, id, code, source.language, chain.versions.size,
    )
  }

  db.chain(id).status(code)
}

// The chain may have been redrawn since an entry was made, and rule 6 still has to hold.
fn check_source(chain: Chain, phrase: Phrase, code: Str, basis: Basis?) {
  claim succeeds == if basis is some(it) { chain.can_translate(code, it.language) }
  claim if basis is some(it) {
    code != phrase.original
      and chain.versions.get(it.language) is some(latest)
      and 1 <= it.number <= latest.number
  } else {
    code == phrase.original
  }

  if (basis is none) != (code == phrase.original) { panic("just a translation has a source") }
  source = basis else return
  fault = chain.fault_in(code, source) else return
  match fault {
    :no_such_wording => panic("an entry names a wording that has existed")
    :makes_loop => fail calls.invalid(
      "Nothing was saved. Those words were made from a version that now comes from this one, so the chain would never reach the original. You can enter them as a correction, from another source."
    )
  }
}
