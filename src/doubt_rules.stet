// What rules.stet asks of the doubts.
part of state

fn opened(stored: Private<Doubt>?, reader: Reader) -> Doubt? { copy (try stored).read(reader) }

fn is_on_team(db: State, tx: Tx) -> Bool {
  is_coordinator(tx) or db.assignments.count_under(tx.user_id) > 0
}

// ## How a doubt changes

fn has_true_raisings(before: State, after: State, tx: Tx, reader: Reader) -> Bool {
  after.doubts.all_changes(before.doubts, ((id, code, _), was, now) => {
    if was is not none { return true }
    opened(now, reader) is some(doubt)
      and is_on_team(before, tx)
      and after.versions.get((id, code)) == doubt.version
      and has_ink(doubt.reason)
      and doubt.raiser_id == tx.user_id
      and doubt.at == tx.now
      and doubt.closing is none
  })
}

fn keeps_doubts(before: State, after: State, reader: Reader) -> Bool {
  after.doubts.all_changes(before.doubts, ((id, _, _), old_doubt, new_doubt) => {
    was = opened(old_doubt, reader) else return true
    now = opened(new_doubt, reader) else return not after.phrases.has(id)
    now == Doubt { ..was, closing: was.closing else now.closing, is_cleared: now.is_cleared }
  })
}

fn has_true_closings(before: State, after: State, tx: Tx, reader: Reader) -> Bool {
  after.doubts.all_changes(before.doubts, ((id, code, _), old_doubt, new_doubt) => {
    was = opened(old_doubt, reader) else return true
    closing = opened(new_doubt, reader)?.closing else return true
    if was.closing is not none { return true }

    is_writer = may_write(after, tx, id, code)
    has_new_words = after.versions.get((id, code))?.text != before.versions.get((id, code))?.text
    is_allowed = match closing.outcome {
      :corrected => is_writer and has_new_words
      :still_right => is_writer and not has_new_words
      :withdrawn => was.raiser_id == tx.user_id and is_on_team(before, tx)
      :dismissed => is_coordinator(tx)
    }

    is_allowed and closing.closer_id == tx.user_id and closing.at == tx.now
  })
}

fn has_needed_answers(before: State, after: State, reader: Reader) -> Bool {
  after.doubts.all_changes(before.doubts, (_, _, doubt) => {
    closing = opened(doubt, reader)?.closing else return true
    closing.outcome is :corrected | :withdrawn or has_ink(closing.answer)
  })
}

fn has_true_clearings(before: State, after: State, tx: Tx, reader: Reader) -> Bool {
  after.doubts.all_changes(before.doubts, (_, old_doubt, new_doubt) => {
    now = opened(new_doubt, reader) else return true
    was_cleared = opened(old_doubt, reader)?.is_cleared == true
    now.is_cleared == was_cleared or (now.raiser_id == tx.user_id and now.closing is not none)
  })
}

// ## How the tables agree

fn has_doubted_versions(before: State, after: State) -> Bool {
  after.doubts.all_changes(before.doubts, ((id, code, _), _, doubt) => {
    doubt is none or after.versions.has((id, code))
  })
    and after.versions.all_changes(before.versions, ((id, code), _, version) => {
      version is not none or after.doubts.count_under((id, code)) == 0
    })
}

fn lists_open_doubts(before: State, after: State, reader: Reader) -> Bool {
  after.doubts.all_changes(before.doubts, (key, _, _) => is_listed_rightly(after, key, reader))
    and after.open_doubts.all_changes(before.open_doubts, (key, _, _) => {
      is_listed_rightly(after, key, reader)
    })
}

fn is_listed_rightly(db: State, key: DoubtKey, reader: Reader) -> Bool {
  db.open_doubts.has(key) == (opened(db.doubts.get(key), reader) is some(it) and it.closing is none)
}

fn has_one_doubt_each(before: State, after: State, reader: Reader) -> Bool {
  after.open_doubts.all_changes(before.open_doubts, ((id, code, _), _, listed) => {
    if listed is none { return true }
    keys = after.open_doubts.all().under((id, code)).keys()
    Set.of(keys.filter_map(key => opened(after.doubts.get(key), reader)?.raiser_id)).size
      == keys.size
  })
}
