// A phrase's versions, how each was made from another, and which of them are current. Nothing here
// knows about people or the store.
//
// A status is never saved. It's worked out from the wording numbers and the open doubts whenever
// it's asked for, so a correction has no flags to set, and can't miss one.
part chain_proofs

import ../share/status { Status }

pub type Words = Text
  where not it.is_blank() and it.char_count() <= 2_000,
    "Enter the wording, in up to 2,000 characters."

// The wording that a translator worked from: its language, and its number in that language.
pub data Basis { language: Text, number: Int }

// A phrase in one language. `number` goes up whenever `text` changes. Only the original has no
// `basis`.
pub data Version { text: Words, number: Int, basis: Basis? }

// Both are by language. `doubted` has those whose version has an open doubt.
pub data Chain { versions: Map<Text, Version> = Map(), doubted: Set<Text> = Set() }

// Returns what a version becomes when it's saved. If the words are the same it keeps its number, so
// that the translations below it aren't disturbed.
pub fn revised(saved: Version?, text: Words, basis: Basis?) -> Version {
  previous = saved else return Version { text, number: 1, basis }
  Version {
    text,
    number: if text == previous.text { previous.number } else { previous.number + 1 },
    basis,
  }
}

pub fn Chain.basis_of(self, language: Str) -> Basis? { @versions.get(language)?.basis }

// Whether this is still its language's wording.
pub fn Chain.is_latest(self, basis: Basis) -> Bool {
  @versions.get(basis.language)?.number == basis.number
}

// Whether `seen` has been corrected since, and this language's version is already marked against a
// later wording of that source, or the latest wording of another.
pub fn Chain.has_moved_past(self, language: Str, seen: Basis) -> Bool {
  marked = @basis_of(language) else return false
  if @is_latest(seen) { return false }
  if marked.language == seen.language { marked.number > seen.number } else { @is_latest(marked) }
}

pub fn Chain.status(self, language: Str) -> Status {
  if not @versions.has(language) { return :missing }
  basis = @basis_of(language) else return :current
  if @doubted.has(language) { return :in_doubt }
  if not @is_latest(basis) { return :source_changed }
  if @is_current(language, @versions.size) { :current } else { :waiting }
}

// No way back to the original is longer than the chain, so this and the walks below give up after
// that many `steps`. They therefore end even if they're given a loop. They're public only for
// the store's proofs, so code should call `status` and `can_translate`.
pub fn Chain.is_current(self, language: Str, steps: Size) -> Bool {
  claim terminates

  basis = @basis_of(language) else return @versions.has(language)

  // allow(deep-input): It goes no deeper than there are languages.
  steps > 0
    and not @doubted.has(language)
    and @is_latest(basis)
    and @is_current(basis.language, steps - 1)
}

// Whether `language` may be translated from `source`, which it can't if that would make a loop.
pub fn Chain.can_translate(self, language: Str, source: Str) -> Bool {
  @reaches_original(source, language, @versions.size)
}

pub fn Chain.reaches_original(self, language: Str, avoided: Str, steps: Size) -> Bool {
  claim terminates

  if language == avoided { return false }
  basis = @basis_of(language) else return @versions.has(language)

  // allow(deep-input): It goes no deeper than there are languages.
  steps > 0 and @reaches_original(basis.language, avoided, steps - 1)
}

pub type BasisFault = no_such_wording | makes_loop

// Why `language` can't be marked against this wording, if it can't. These are rules 3 and 6.
pub fn Chain.fault_in(self, language: Str, basis: Basis) -> BasisFault? {
  latest = @versions.get(basis.language)?.number else 0
  if not 1 <= basis.number <= latest { return :no_such_wording }
  if @can_translate(language, basis.language) { none } else { :makes_loop }
}

// The languages that a version came through, from its source back to the original.
pub fn Chain.upstream(self, language: Str) -> List<Text> {
  var sources = List<Text>(), next = @basis_of(language)
  for _ in 0..@versions.size {
    source = copy (next?.language else break)
    next = @basis_of(source)
    sources.push(source)
  }

  sources
}

// The languages that a correction to this one would flag.
pub fn Chain.downstream(self, language: Str) -> List<Text> {
  @versions.keys().filter(other => @upstream(other).has(language))
}
