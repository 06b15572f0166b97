// Rule 11. Each function here makes one call on two stores, and is proved to get the same
// reply or the same refusal from both. Nothing calls them.
import server/backend { User }
import ./board
import ./desk
import ./doubts
import ./history
import ./languages
import ./phrases
import ./roles { Role }
import ./state { State }
import ./workbench

type Response<T, E> = replied(T) | refused(E)

fn response<T, E>(ask: fn() -> T fails E) -> Response<T, E> {
  :replied(ask() catch refusal { return :refused(refusal) })
}

// This doesn't call access.stet, or a mistake there would change the rule along with the code.
spec fn is_outsider(db: State, user: User?) -> Bool {
  member = user else return true
  member.role < Role.coordinator.rank()
    and every code: Text { db.assignments.row((member.id, code)) is none }
}

// What anyone may ask for doesn't depend on people's names, the history, the doubts or their last
// sources, which are all that say who did something and what they wrote. It does depend on which
// doubts are open.
pub fn public_queries_hide_people(
  edit db: State,
  other: State,
  user: User?,
  id: Text,
  code: Text,
) -> ProofOnly<Bool> fails nothing {
  claim result

  before = (
    response(() => board.in_language(db, code)),
    response(() => phrases.get(user, db, id)),
    response(() => languages.list(db)),
  )
  db.names = copy other.names
  db.history = copy other.history
  db.doubts = copy other.doubts
  db.last_sources = copy other.last_sources
  after = (
    response(() => board.in_language(db, code)),
    response(() => phrases.get(user, db, id)),
    response(() => languages.list(db)),
  )
  proof_only(identical(before, after))
}

// An outsider gets one answer for a phrase that's taken down, whatever it says, and for one that
// never was.
pub fn taken_down_looks_absent(db: State, other: State, user: User?, id: Text) -> ProofOnly<Bool>
    fails nothing {
  proved require is_hidden(db, user, id), is_hidden(other, user, id)
  claim result

  here = response(() => phrases.get(user, db, id))
  there = response(() => phrases.get(user, other, id))
  proof_only(identical(here, there))
}

spec fn is_hidden(db: State, user: User?, id: Str) -> Bool {
  is_outsider(db, user) and db.phrases.row(id)?.is_posted != true
}

// ## The team's queries tell an outsider nothing at all about what's saved

pub fn desk_tells_nothing(db: State, other: State, user: User) -> ProofOnly<Bool> fails nothing {
  proved require is_outsider(db, user), is_outsider(other, user)
  claim result

  here = response(() => desk.mine(user, db))
  there = response(() => desk.mine(user, other))
  proof_only(identical(here, there))
}

pub fn review_count_tells_nothing(db: State, other: State, user: User) -> ProofOnly<Bool>
    fails nothing {
  proved require is_outsider(db, user), is_outsider(other, user)
  claim result

  here = response(() => desk.review_count(user, db))
  there = response(() => desk.review_count(user, other))
  proof_only(identical(here, there))
}

pub fn history_tells_nothing(db: State, other: State, user: User, id: Text) -> ProofOnly<Bool>
    fails nothing {
  proved require is_outsider(db, user), is_outsider(other, user)
  claim result

  here = response(() => history.of_phrase(user, db, id))
  there = response(() => history.of_phrase(user, other, id))
  proof_only(identical(here, there))
}

pub fn workbench_tells_nothing(
  db: State,
  other: State,
  user: User,
  id: Text,
  code: Text,
) -> ProofOnly<Bool> fails nothing {
  proved require is_outsider(db, user), is_outsider(other, user)
  claim result

  here = response(() => workbench.open(user, db, id, code))
  there = response(() => workbench.open(user, other, id, code))
  proof_only(identical(here, there))
}

pub fn doubts_tell_nothing(db: State, other: State, user: User, id: Text) -> ProofOnly<Bool>
    fails nothing {
  proved require is_outsider(db, user), is_outsider(other, user)
  claim result

  here = (response(() => doubts.of_phrase(user, db, id)), response(() => doubts.replies(user, db)))
  there =
    (response(() => doubts.of_phrase(user, other, id)), response(() => doubts.replies(user, other)))
  proof_only(identical(here, there))
}
