// Reading a phrase in all its languages, and what coordinators do to one.
import calls { Edit, Seen }
import server/backend { Staff, Tx, User }
import ./access
import ./chain { Words }
import ./doubts
import ./language { Language }
import ./shown { ShownVersion }
import ./state { Closing, Note, Phrase, State, Title, Topic }
import ./typing { check_has_ink, has_ink, tidied }

// What the coordinator writes. `text` is the original wording.
pub data Details { title: Title, topic: Topic = :general, text: Words }

// `may_translate` has the codes of the languages that this user may put it into.
pub data ShownPhrase {
  key id: Text,
  details: Details,
  is_posted: Bool,
  versions: List<ShownVersion>,
  missing: List<Language>,
  may_translate: List<Text>,
  may_manage: Bool,
  is_on_team: Bool,
}

export query get(user: User?, db: State, id: Text) -> ShownPhrase by anyone {
  spec is_public = not (user is some(caller) and access.is_teammate(db, caller))
  claim if succeeds and db.is_valid() {
    every it in result.versions { it.is_true(db, id, it.language.code, is_public: is_public) }
  }

  claim if succeeds { saved_details(db, id) == result.details }

  phrase = access.phrase(db, user, id)
  (chain, languages) = (db.chain(id), access.languages(db))
  is_on_team = user is some(member) and access.is_on_team(db, member)
  versions = shown.versions(db, chain)
  ShownPhrase {
    id,
    details: details_of(db, id, phrase),
    is_posted: phrase.is_posted,
    versions: if is_on_team { versions } else { versions.map(it => it.for_visitors()) },
    missing: languages.filter(it => not chain.versions.has(it.code)),
    may_translate: access.languages_to_translate(db, user, phrase),
    may_manage: user is some(member) and access.is_coordinator(member),
    is_on_team,
  }
}

fn details_of(db: State, id: Str, phrase: Phrase) -> Details {
  Details { title: phrase.title, topic: phrase.topic, text: db.original_text(id, phrase) }
}

// Returns the new phrase's id.
export mutation add(_: Staff, edit db: State, edit tx: Tx, details: Details, code: Text) -> Text {
  claim succeeds
    == ((old db).languages.row(code) is not none
      and has_ink(details.title)
      and tidied(details.text) returns _)
  claim if succeeds {
    db.languages.row(code) is some(language)
      and db.phrases.row(result) == Phrase {
        title: details.title,
        topic: details.topic,
        original: language.code,
        is_posted: true,
      }
      and is_original(db, result, language.code, tidied(details.text))
      and db.versions.differs_only_at(old db.versions, (result, language.code))
  }

  check_has_ink(details.title, "title")
  original = access.language(db, code).code
  id = tx.new_id()
  db.phrases.insert(id, Phrase { title: details.title, topic: details.topic, original })
  db.save_version(edit tx, id, original, tidied(details.text), none, "")
  id
}

// Only a change to the text flags the translations, since the title and the topic aren't in them.
// Only that closes the doubts in `doubt_ids`, too.
export mutation correct(
  staff: Staff,
  edit db: State,
  edit tx: Tx,
  id: Text,
  change: Edit<Details>,
  note: Note,
  doubt_ids: List<Text> = [],
) -> Details {
  require access.is_coordinator(User.of_staff(staff))  // Every `Staff` is.

  // `over` returns only if they saw the details that are stored, as typing.stet proves.
  claim succeeds
    == (saved_details(old db, id) is some(stored)
      and change.over(stored) returns wanted
      and has_ink(wanted.title)
      and tidied(wanted.text) returns _)

  claim if succeeds {
    saved_details(old db, id) is some(stored)
      and change.over(stored) returns wanted
      and result == Details { ..wanted, text: tidied(wanted.text) }
  }

  claim if succeeds {
    (old db).phrases.row(id) is some(was)
      and db.phrases.row(id) == Phrase { ..was, title: result.title, topic: result.topic }
      and is_original(db, id, was.original, result.text)
      and db.phrases.differs_only_at(old db.phrases, id)
      and db.versions.differs_only_at(old db.versions, (id, was.original))
  }

  claim if succeeds and (old db).phrases.row(id) is some(was) {
    if saved_details(old db, id)?.text == result.text {
      doubts.are_unchanged(old db, db)
    } else {
      doubts.closes_just(
        old db,
        db,
        id,
        was.original,
        doubt_ids,
        doubts.closing_by(tx, :corrected, note),
      )
    }
  }

  claim identical(db.last_sources, old db.last_sources)
  claim if succeeds { state.adds_true_entries(old db, db, tx) }

  phrase = access.phrase_to_manage(db, staff, id)
  typed = change.over(details_of(db, id, phrase))
  check_has_ink(typed.title, "title")
  text = tidied(typed.text)
  answered = if text == db.original_text(id, phrase) { List<Text>() } else { doubt_ids }
  teammate = access.teammate(db, User.of_staff(staff))
  closing = Closing(edit tx, :corrected, note)
  doubts.close_by_save(teammate, edit db, id, phrase.original, answered, closing)
  db.phrases.put(id, Phrase { ..phrase, title: typed.title, topic: typed.topic })
  db.save_version(edit tx, id, phrase.original, text, none, note)
  Details { ..typed, text }
}

// Answers doubts about the original, by saying that its wording `seen_number` is still right.
export mutation confirm(
  staff: Staff,
  edit db: State,
  edit tx: Tx,
  id: Text,
  seen_number: Int,
  doubt_ids: List<Text>,
  note: Note,
) {
  require access.is_coordinator(User.of_staff(staff))  // Every `Staff` is.
  claim succeeds
    == ((old db).phrases.row(id) is some(it)
      and (old db).versions.row((id, it.original))?.number == seen_number
      and not doubts.lacks_answer(old db, id, it.original, doubt_ids, note))
  claim if succeeds and db.phrases.row(id) is some(it) {
    doubts.closes_just(
      old db,
      db,
      id,
      it.original,
      doubt_ids,
      doubts.closing_by(tx, :still_right, note),
    )
  }

  claim every key: (Text, Text) { db.versions.row(key) == (old db).versions.row(key) }
  claim if succeeds and not has_ink(note) { doubts.are_unchanged(old db, db) }
  claim if succeeds { state.adds_true_entries(old db, db, tx) }

  code = access.phrase_to_manage(db, staff, id).original
  original = db.versions.get((id, code)) else panic("a phrase is added with its original")
  if original.number != seen_number {
    fail calls.invalid(
      "Nothing was saved, because this wording has been corrected. Read the new one, and go on with it if it's right."
    )
  }

  teammate = access.teammate(db, User.of_staff(staff))
  closing = Closing(edit tx, :still_right, note)
  doubts.close_by_save(teammate, edit db, id, code, doubt_ids, closing)
  db.save_version(edit tx, id, code, original.text, original.basis, note)
}

spec fn is_original(db: State, id: Str, code: Str, text: Str) -> Bool {
  db.versions.row((id, code)) is some(saved) and saved.text == text and saved.basis is none
}

spec fn saved_details(db: State, id: Str) -> Details? {
  phrase = try db.phrases.row(id)
  original = try db.versions.row((id, phrase.original))
  Details { title: phrase.title, topic: phrase.topic, text: original.text }
}

export mutation take_down(staff: Staff, edit db: State, id: Text) {
  claim succeeds == ((old db).phrases.row(id) is not none)
  claim if (old db).phrases.row(id) is some(was) {
    db.phrases.row(id) == Phrase { ..was, is_posted: false }
  }

  claim db.phrases.differs_only_at(old db.phrases, id)

  phrase = access.phrase_to_manage(db, staff, id)
  db.phrases.put(id, Phrase { ..phrase, is_posted: false })
}

// `seen` leaves out the translations, since they need no coordinator's approval.
export mutation post_again(staff: Staff, edit db: State, id: Text, seen: Seen<Details>) {
  claim succeeds == (saved_details(old db, id) == seen.value)
  claim if succeeds and (old db).phrases.row(id) is some(was) {
    db.phrases.row(id) == Phrase { ..was, is_posted: true }
  }

  claim db.phrases.differs_only_at(old db.phrases, id)

  // Rule 8: any phrase that visitors can now read, and couldn't before, is as it was seen.
  claim every other: Text {
    if db.phrases.row(other)?.is_posted == true and (old db).phrases.row(other)?.is_posted != true {
      saved_details(db, other) == seen.value
    }
  }

  phrase = access.phrase_to_manage(db, staff, id)
  seen.check_unchanged(
    details_of(db, id, phrase),
    message: "This phrase's title, topic or wording has changed since you saw it, so your press didn't post it. Read it as it stands now.",
  )
  db.phrases.put(id, Phrase { ..phrase, is_posted: true })
}

// `seen` is the versions that the coordinator agreed to lose, so newer work isn't lost with them.
// allow(mass-assignment): They are only compared.
export mutation delete(staff: Staff, edit db: State, id: Text, seen: Seen<List<ShownVersion>>) {
  // By the store's rules, the phrases that stay also keep their versions and their history.
  claim if succeeds { db.phrases.row(id) is none }
  claim db.phrases.differs_only_at(old db.phrases, id)

  if access.phrase_to_manage(db, staff, id).is_posted {
    fail calls.invalid("That phrase is posted. Take it down before you delete it.")
  }

  seen.check_unchanged(shown.versions(db, db.chain(id)))
  db.delete_phrase(id)
}
