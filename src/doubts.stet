// The team's doubts about versions. Only the team may read, raise or close one.
import calls
import fields
import server/backend { Staff, Tx, User }
import ./access { Teammate }
import ./account
import ./language { Language }
import ./state { Closing, Doubt, DoubtKey, Note, Outcome, Reason, State }
import ./typing { check_has_ink, has_ink }

// `text` is the words that it was about. `is_about_older` says that they've since been corrected.
pub data ShownDoubt {
  key id: Text,
  phrase_id: Text,
  title: Text,
  language: Language,
  text: Text,
  is_about_older: Bool,
  is_about_original: Bool,
  reason: Text,
  raiser: Text,
  at: Moment,
  is_mine: Bool,
  may_manage: Bool,
}

pub ShownDoubt is fields.Fields

// ## Reading the open ones
// Each list is oldest first.

export query of_phrase(user: User, db: State, id: Text) -> List<ShownDoubt> {
  shown(db, user, db.open_doubts.all().under(id).keys())
}

pub fn of_version(user: User, db: State, id: Str, code: Str) -> List<ShownDoubt> {
  shown(db, user, db.open_doubts.all().under((id, code)).keys())
}

// The coordinators' list, which leaves out the phrases that are taken down.
export query list(staff: Staff, db: State) -> List<ShownDoubt> {
  shown(db, User.of_staff(staff), listed_keys(db))
}

export query list_size(_: Staff, db: State) -> Int { listed_keys(db).size }

fn listed_keys(db: State) -> List<DoubtKey> {
  db.open_doubts.all().keys().filter(key => db.phrases.get(key.0)?.is_posted == true)
}

fn shown(db: State, user: User, keys: [DoubtKey]) -> List<ShownDoubt> {
  teammate = access.teammate(db, user)
  keys.sorted_by(key => key.2).map(key => shown_doubt(db, user, teammate, key))
}

fn shown_doubt(db: State, user: User, teammate: Teammate, key: DoubtKey) -> ShownDoubt {
  (phrase_id, code, id) = key
  doubt = teammate.doubt(db, key) else panic("every listed doubt is saved")
  phrase = db.phrases.get(phrase_id) else panic("a doubt goes with its phrase")
  ShownDoubt {
    id,
    phrase_id,
    title: phrase.title,
    language: access.language(db, code),
    text: doubt.version.text,
    is_about_older: db.versions.get((phrase_id, code))?.number != doubt.version.number,
    is_about_original: code == phrase.original,
    reason: doubt.reason,
    raiser: account.name_of(db, doubt.raiser_id),
    at: doubt.at,
    is_mine: access.is_raiser(user, doubt),
    may_manage: access.is_coordinator(user),
  }
}

// ## Raising

// `seen_number` is the number of the wording that was on their screen. Returns the doubt's id.
export mutation raise(
  user: User,
  edit db: State,
  edit tx: Tx,
  id: Text,
  code: Text,
  seen_number: Int,
  reason: Reason,
) -> Text {
  spec has_one_open = any other: Text {
    (old db).is_open((id, code, other))
      and (old db).doubt_at((id, code, other))?.raiser_id == user.id
  }

  claim if (old db).is_valid() {
    succeeds
      == (access.is_teammate(old db, user)
        and (old db).versions.row((id, code))?.number == seen_number
        and has_ink(reason)
        and not has_one_open)
  }

  claim if succeeds {
    access.is_teammate(old db, user)
      and db.versions.row((id, code)) is some(saved)
      and db.doubt_at((id, code, result))
        == Doubt { version: saved, raiser_id: tx.user_id, at: tx.now, reason }
      and db.doubts.differs_only_at(old db.doubts, (id, code, result))
  }

  teammate = access.teammate(db, user)
  version = db.versions.get((id, code))
    else fail calls.not_found("That version isn't here. Its phrase may have been deleted.")
  check_has_ink(reason, "reason")
  if version.number != seen_number {
    fail calls.invalid(
      "Your doubt wasn't raised, because this wording has been corrected. Read the new one, and go on with it if you still have a doubt."
    )
  }

  open = db.open_doubts.all().under((id, code)).keys()
  if open.any(key => teammate.doubt(db, key) is some(it) and access.is_raiser(user, it)) {
    fail calls.invalid("You already have an open doubt about this version.")
  }

  doubt_id = tx.new_id()
  if db.doubts.has((id, code, doubt_id)) { panic("a new id isn't in use") }
  db.save_doubt((id, code, doubt_id), Doubt { version, raiser_id: tx.user_id, at: tx.now, reason })
  doubt_id
}

// ## Closing

// Rule 9: whether each open doubt that's named has been given this closing, and no other has
// changed.
pub spec fn closes_just(
  before: State,
  after: State,
  id: Text,
  code: Text,
  doubt_ids: [Text],
  closing: Closing,
) -> Bool {
  every key: DoubtKey {
    if key.0 == id and key.1 == code and doubt_ids.has(key.2) and before.is_open(key) {
      before.doubt_at(key) is some(was)
        and after.doubt_at(key)?.closing is some(given)
        and identical(given, Closing { ..closing, id: given.id })
        and identical(after.doubt_at(key), some(Doubt { ..was, closing: given }))
        and after.open_doubts.row(key) is none
    } else {
      identical(after.doubts.row(key), before.doubts.row(key))
        and after.open_doubts.row(key) == before.open_doubts.row(key)
    }
  }
}

pub spec fn closing_by(tx: Tx, outcome: Outcome, answer: Note) -> Closing {
  Closing { id: "", outcome, closer_id: tx.user_id, at: tx.now, answer }
}

pub spec fn are_unchanged(before: State, after: State) -> Bool {
  every key: DoubtKey { identical(after.doubts.row(key), before.doubts.row(key)) }
}

// Whether a check with this note would close a doubt without answering it.
pub spec fn lacks_answer(db: State, id: Text, code: Text, doubt_ids: [Text], note: Note) -> Bool {
  not has_ink(note) and any doubt_id in doubt_ids { db.is_open((id, code, doubt_id)) }
}

// Closes the doubts that a version's form showed, as part of saving it. Any that have been closed
// since are left alone.
pub fn close_by_save(
  teammate: Teammate,
  edit db: State,
  id: Text,
  code: Text,
  doubt_ids: [Text],
  closing: Closing,
) {
  claim fails
    == (closing.outcome == :still_right
      and lacks_answer(old db, id, code, doubt_ids, closing.answer))
  claim if succeeds { closes_just(old db, db, id, code, doubt_ids, closing) }
  claim identical(db, State { ..old db, doubts: db.doubts, open_doubts: db.open_doubts })
  claim if (old db).has_valid_doubts() { db.has_valid_doubts() }

  is_silent_check = closing.outcome == :still_right and not has_ink(closing.answer)
  if is_silent_check and doubt_ids.any(it => teammate.open_doubt(db, (id, code, it)) is not none) {
    fail calls.invalid("To answer a doubt, say why it's still right.", field: "note")
  }

  for done, doubt_id in doubt_ids {
    invariant closes_just(old db, db, id, code, doubt_ids[..done], closing)

    key: DoubtKey = (id, code, doubt_id)
    doubt = teammate.open_doubt(db, key) else continue
    db.save_doubt(key, Doubt { ..doubt, closing })
  }
}

export mutation withdraw(
  user: User,
  edit db: State,
  edit tx: Tx,
  id: Text,
  code: Text,
  doubt_id: Text,
) {
  claim succeeds
    == (access.is_teammate(old db, user)
      and (old db).is_open((id, code, doubt_id))
      and (old db).doubt_at((id, code, doubt_id))?.raiser_id == user.id)
  claim if succeeds {
    closes_just(old db, db, id, code, [doubt_id], closing_by(tx, :withdrawn, ""))
  }

  key: DoubtKey = (id, code, doubt_id)
  doubt = access.own_doubt(db, user, key)
  check_is_open(doubt)
  db.save_doubt(key, Doubt { ..doubt, closing: Closing(edit tx, :withdrawn, "") })
}

export mutation dismiss(
  staff: Staff,
  edit db: State,
  edit tx: Tx,
  id: Text,
  code: Text,
  doubt_id: Text,
  reason: Reason,
) {
  require access.is_coordinator(User.of_staff(staff))  // Every `Staff` is.
  claim succeeds == ((old db).is_open((id, code, doubt_id)) and has_ink(reason))
  claim if succeeds {
    closes_just(old db, db, id, code, [doubt_id], closing_by(tx, :dismissed, reason))
  }

  key: DoubtKey = (id, code, doubt_id)
  doubt = access.doubt_to_dismiss(db, staff, key)
  check_is_open(doubt)
  check_has_ink(reason, "reason")
  db.save_doubt(key, Doubt { ..doubt, closing: Closing(edit tx, :dismissed, reason) })
}

fn check_is_open(doubt: Doubt) {
  if doubt.closing is not none {
    fail calls.invalid("That doubt has already been closed, so nothing was changed.")
  }
}

// ## Telling the raiser

pub data Reply { doubt: ShownDoubt, outcome: Outcome, closer: Text, at: Moment, answer: Text }

// The user's own doubts about posted phrases that someone else has closed, until they're cleared.
export query replies(user: User, db: State) -> List<Reply> {
  if not access.is_on_team(db, user) { return [] }
  teammate = access.teammate(db, user)
  var found = List<Reply>()
  for (id, _) in access.posted_phrases(db) {
    for (key, doubt) in teammate.doubts(db, id) {
      Closing { outcome, closer_id, at, answer, id: _ } = doubt.closing else continue
      if not access.is_raiser(user, doubt) or closer_id == doubt.raiser_id or doubt.is_cleared {
        continue
      }

      closer = account.name_of(db, closer_id)
      found.push(Reply { doubt: shown_doubt(db, user, teammate, key), outcome, closer, at, answer })
    }
  }

  found.sorted_by(it => it.doubt.id)
}

export mutation clear(user: User, edit db: State, id: Text, code: Text, doubt_id: Text) {
  key: DoubtKey = (id, code, doubt_id)
  doubt = access.own_doubt(db, user, key)
  if doubt.closing is none { fail calls.invalid("That doubt is still open.") }
  db.save_doubt(key, Doubt { ..doubt, is_cleared: true })
}
