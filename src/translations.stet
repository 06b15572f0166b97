// What translators do.
import calls { Edit }
import server/backend { Tx, User }
import ./access
import ./chain { Basis, Chain, Words }
import ./doubts
import ./state { Closing, Note, Outcome, State }
import ./typing { has_ink, tidied }

// Saves a new translation, a correction, or the same words again to say that they're still right.
// `seen_number` is the number of the source's wording that was on the translator's screen. If the
// source has been corrected since, the work is still saved, and so awaits another look. The
// exception is a check that would undo a newer one. With `must_record`, a check goes in the history
// even if it changes nothing and has no note. `doubt_ids` names the doubts that the save answers.
export mutation save(
  user: User,
  edit db: State,
  edit tx: Tx,
  id: Text,
  code: Text,
  source: Text,
  seen_number: Int,
  change: Edit<Words?>,
  note: Note = "",
  must_record: Bool = false,
  doubt_ids: List<Text> = [],
) -> Words? {
  spec stored = (old db).versions.row((id, code))?.text
  spec is_allowed = may_translate(old db, user.id, id, code, source, seen_number)

  // `over` returns only if they saw the words that are stored, as typing.stet proves.
  claim succeeds
    == (is_allowed
      and change.over(stored) returns typed
      and tidied(typed else "") returns words
      and not (words == stored and is_overtaken(old db, id, code, source, seen_number))
      and not (words == stored and doubts.lacks_answer(old db, id, code, doubt_ids, note)))

  claim if succeeds {
    db.versions.row((id, code)) is some(saved)
      and saved.text == tidied(change.over(stored) else "")
      and saved.basis == Basis { language: source, number: seen_number }
      and result == saved.text
  }

  claim db.versions.differs_only_at(old db.versions, (id, code))
  claim if succeeds { db.last_sources.row((user.id, code)) == source }
  claim db.last_sources.differs_only_at(old db.last_sources, (user.id, code))
  claim if succeeds and result == stored and not has_ink(note) { doubts.are_unchanged(old db, db) }
  claim if succeeds {
    doubts.closes_just(
      old db,
      db,
      id,
      code,
      doubt_ids,
      doubts.closing_by(tx, if result == stored { :still_right } else { :corrected }, note),
    )
  }

  // Rule 4, for this version and every other.
  claim every other: Text {
    if succeeds
        and (old db).is_valid()
        and result == stored
        and (old db).versions.row((id, source))?.number != seen_number
        and (old db).true_status(id, other) == :current {
      db.true_status(id, other) == :current
    }
  }

  claim if succeeds and (old db).is_valid() { db.is_valid() }
  claim if succeeds { state.adds_true_entries(old db, db, tx) }

  _ = access.phrase_to_translate(db, user, id, code)
  basis = Basis { language: source, number: seen_number }
  chain = db.chain(id)
  check_basis(chain, code, basis)
  saved_text = db.versions.get((id, code))?.text
  text = tidied(change.over(saved_text) else "")
  if text == saved_text and chain.has_moved_past(code, basis) {
    fail calls.invalid(
      "Nothing was saved. Your source has been corrected, and this version has already been checked against a newer wording. Work from the new wording, and then check it again."
    )
  }

  outcome: Outcome = if text == saved_text { :still_right } else { :corrected }
  closing = Closing(edit tx, outcome, note)
  doubts.close_by_save(access.teammate(db, user), edit db, id, code, doubt_ids, closing)
  db.save_version(edit tx, id, code, text, basis, note, must_record: must_record)
  db.last_sources.put((user.id, code), source)
  proof state.checked_source_leads_back(chain, db.versions, id, code, source, chain.versions.size)
  proof state.saving_flagged_flags_no_other(old db, db, id, code)
  text
}

spec fn may_translate(
  db: State,
  user_id: Str,
  id: Str,
  code: Str,
  source: Str,
  seen_number: Int,
) -> Bool {
  db.assignments.row((user_id, code)) is not none
    and db.phrases.row(id) is some(phrase)
    and phrase.original != code
    and db.versions.row((id, source)) is some(latest)
    and 1 <= seen_number <= latest.number
    and db.chain(id).can_translate(code, source)
}

spec fn is_overtaken(db: State, id: Str, code: Str, source: Str, seen_number: Int) -> Bool {
  db.versions.row((id, source)) is some(latest)
    and seen_number < latest.number
    and db.versions.row((id, code))?.basis is some(marked)
    and if marked.language == source {
      seen_number < marked.number
    } else {
      db.versions.row((id, marked.language))?.number == marked.number
    }
}

fn check_basis(chain: Chain, code: Str, basis: Basis) {
  fault = chain.fault_in(code, basis) else return
  match fault {
    :no_such_wording => fail calls.invalid(
      "This phrase has no such wording to translate from. Choose another source."
    )
    :makes_loop => fail calls.invalid(
      "That version comes from yours, so the chain would never reach the original. Choose another source."
    )
  }
}
