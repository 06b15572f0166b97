// The team's doubts about versions. Only the team may read, raise or close one.
import calls
import fields
import server/backend { Staff, Tx, User }
import ./access { Teammate }
import ./account
import ./language { Language }
import ./state { Closing, Doubt, DoubtKey, Note, Outcome, Reason, State }
import ./typing { check_has_ink, has_ink }

// `text` is the words that it was about. `is_about_older` says that they've since been corrected.
pub data ShownDoubt {
  key id: Text,
  phrase_id: Text,
  title: Text,
  language: Language,
  text: Text,
  is_about_older: Bool,
  reason: Text,
  raiser: Text,
  at: Moment,
  is_mine: Bool,
  may_manage: Bool,
}

pub ShownDoubt is fields.Fields

// ## Reading the open ones
// Each list is oldest first.

export query of_phrase(user: User, db: State, id: Text) -> List<ShownDoubt> {
  shown(db, user, db.open_doubts.all().under(id).keys())
}

pub fn of_version(user: User, db: State, id: Str, code: Str) -> List<ShownDoubt> {
  shown(db, user, db.open_doubts.all().under((id, code)).keys())
}

// The coordinators' list, which leaves out the phrases that are taken down.
export query list(staff: Staff, db: State) -> List<ShownDoubt> {
  shown(db, User.of_staff(staff), listed_keys(db))
}

export query list_size(_: Staff, db: State) -> Int { listed_keys(db).size }

fn listed_keys(db: State) -> List<DoubtKey> {
  db.open_doubts.all().keys().filter(key => db.phrases.get(key.0)?.is_posted == true)
}

fn shown(db: State, user: User, keys: [DoubtKey]) -> List<ShownDoubt> {
  teammate = access.teammate(db, user)
  keys.sorted_by(key => key.2).map(key => shown_doubt(db, user, teammate, key))
}

fn shown_doubt(db: State, user: User, teammate: Teammate, key: DoubtKey) -> ShownDoubt {
  (phrase_id, code, id) = key
  doubt = teammate.doubt(db, key) else panic("every listed doubt is saved")
  ShownDoubt {
    id,
    phrase_id,
    title: db.phrases.get(phrase_id)?.title else panic("a doubt goes with its phrase"),
    language: access.language(db, code),
    text: doubt.version.text,
    is_about_older: db.versions.get((phrase_id, code))?.number != doubt.version.number,
    reason: doubt.reason,
    raiser: account.name_of(db, doubt.raiser_id),
    at: doubt.at,
    is_mine: access.is_raiser(user, doubt),
    may_manage: access.is_coordinator(user),
  }
}

// ## Raising

// `seen_number` is the number of the wording that was on their screen. Returns the doubt's id.
export mutation raise(
  user: User,
  edit db: State,
  edit tx: Tx,
  id: Text,
  code: Text,
  seen_number: Int,
  reason: Reason,
) -> Text {
  teammate = access.teammate(db, user)
  version = db.versions.get((id, code))
    else fail calls.not_found("That version isn't here. Its phrase may have been deleted.")
  check_has_ink(reason, "reason")
  if version.number != seen_number {
    fail calls.invalid(
      "Your doubt wasn't raised, because this wording has been corrected. Read the new one, and go on with it if you still have a doubt."
    )
  }

  open = db.open_doubts.all().under((id, code)).keys()
  if open.any(key => teammate.doubt(db, key) is some(it) and access.is_raiser(user, it)) {
    fail calls.invalid("You already have an open doubt about this version.")
  }

  doubt_id = tx.new_id()
  db.save_doubt((id, code, doubt_id), Doubt { version, raiser_id: user.id, at: tx.now, reason })
  doubt_id
}

// ## Closing

// Closes the doubts that a version's form showed, as part of saving it. Any that have been closed
// since are left alone.
pub fn close_by_save(
  teammate: Teammate,
  edit db: State,
  edit tx: Tx,
  id: Text,
  code: Text,
  doubt_ids: [Text],
  outcome: Outcome,
  note: Note,
) {
  is_silent_check = outcome == :still_right and not has_ink(note)
  if is_silent_check and doubt_ids.any(it => teammate.open_doubt(db, (id, code, it)) is not none) {
    fail calls.invalid("To answer a doubt, say why it's still right.", field: "note")
  }

  for doubt_id in doubt_ids {
    key: DoubtKey = (id, code, doubt_id)
    doubt = teammate.open_doubt(db, key) else continue
    db.save_doubt(key, doubt.closed(edit tx, outcome, note))
  }
}

export mutation withdraw(
  user: User,
  edit db: State,
  edit tx: Tx,
  id: Text,
  code: Text,
  doubt_id: Text,
) {
  key: DoubtKey = (id, code, doubt_id)
  doubt = access.own_doubt(db, user, key)
  check_is_open(doubt)
  db.save_doubt(key, doubt.closed(edit tx, :withdrawn, ""))
}

export mutation dismiss(
  staff: Staff,
  edit db: State,
  edit tx: Tx,
  id: Text,
  code: Text,
  doubt_id: Text,
  reason: Reason,
) {
  key: DoubtKey = (id, code, doubt_id)
  doubt = access.doubt_to_dismiss(db, staff, key)
  check_is_open(doubt)
  check_has_ink(reason, "reason")
  db.save_doubt(key, doubt.closed(edit tx, :dismissed, reason))
}

fn check_is_open(doubt: Doubt) {
  if doubt.closing is not none {
    fail calls.invalid("That doubt has already been closed, so nothing was changed.")
  }
}

// ## Telling the raiser

pub data Reply { doubt: ShownDoubt, outcome: Outcome, closer: Text, at: Moment, answer: Text }

// The user's own doubts about posted phrases that someone else has closed, until they're cleared.
export query replies(user: User, db: State) -> List<Reply> {
  if not access.is_on_team(db, user) { return [] }
  teammate = access.teammate(db, user)
  var found = List<Reply>()
  for (id, _) in access.posted_phrases(db) {
    for (key, doubt) in teammate.doubts(db, id) {
      Closing { outcome, closer_id, at, answer, id: _ } = doubt.closing else continue
      if not access.is_raiser(user, doubt) or closer_id == doubt.raiser_id or doubt.is_cleared {
        continue
      }

      closer = account.name_of(db, closer_id)
      found.push(Reply { doubt: shown_doubt(db, user, teammate, key), outcome, closer, at, answer })
    }
  }

  found.sorted_by(it => it.doubt.id)
}

export mutation clear(user: User, edit db: State, id: Text, code: Text, doubt_id: Text) {
  key: DoubtKey = (id, code, doubt_id)
  doubt = access.own_doubt(db, user, key)
  if doubt.closing is none { fail calls.invalid("That doubt is still open.") }
  db.save_doubt(key, Doubt { ..doubt, is_cleared: true })
}
