// A version's status, and the groups that both the server and the page put statuses in.
// src/chain.stet works a status out. Claims spell these groups out, so as not to share a slip here.

pub type Status =
  | current
  | source_changed  // The wording that it was translated from has been corrected.
  | waiting         // Its source reads as it did, but isn't current.
  | missing         // Nobody has translated it yet.
  | in_doubt        // It's a translation with an open doubt, whatever its source's state.

// It's been translated, but isn't current.
pub fn Status.is_flagged(self) -> Bool { self is :source_changed | :waiting | :in_doubt }

// It's flagged, and its own translator is the one who has to look at it.
pub fn Status.is_translators_turn(self) -> Bool { self is :source_changed | :in_doubt }

// To visitors, and in the coordinators' totals, a version that's in doubt just awaits another look.
pub fn Status.hiding_doubt(self) -> Status {
  if self == :in_doubt { :source_changed } else { self }
}
