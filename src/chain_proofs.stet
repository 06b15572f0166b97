// What's proved about every chain, however long. None of this runs.
part of chain

// ## The brief's rule

// A translation is current only if its source is current, and unchanged since it was translated.
pub proof fn current_needs_current_source(chain: Chain, language: Str) {
  claim if chain.status(language) == :current
      and chain.versions.get(language) is some(version)
      and version.basis is some(basis) {
    chain.status(basis.language) == :current
      and chain.versions.get(basis.language) is some(source)
      and source.number == basis.number
  }

  if chain.basis_of(language) is some(basis) and chain.versions.size > 0 {
    stays_current(chain, basis.language, chain.versions.size)
  }
}

proof fn stays_current(chain: Chain, language: Str, steps: Size) {
  require steps > 0
  claim if chain.is_current(language, steps - 1) { chain.is_current(language, steps) }

  if steps > 1 and chain.basis_of(language) is some(basis) {
    stays_current(chain, basis.language, steps - 1)
  }
}

// ## The harm: a reader trusts a version that a correction hasn't reached

// Whether `language` was translated from `above`, in exactly this many steps.
spec fn is_below(chain: Chain, language: Str, above: Str, steps: Size) -> Bool {
  if steps == 0 { return language == above }
  chain.versions.get(language) is some(version)
    and version.basis is some(basis)
    and is_below(chain, basis.language, above, steps - 1)
}

// If a translation was made before its source's words were corrected, then it isn't current, and
// nor is anything that was translated from it, at any distance.
pub proof fn correction_flags_everything_below(
  chain: Chain,
  translation: Str,
  made_from: Basis,
  old_source: Version,
  new_text: Words,
  new_basis: Basis?,
  language: Str,
  distance: Size,
) {
  require chain.versions.get(translation) is some(version) and version.basis == made_from
  require made_from.number <= old_source.number and new_text != old_source.text
  require chain.versions.get(made_from.language) == revised(old_source, new_text, new_basis)
  require is_below(chain, language, translation, distance)
  claim chain.status(language) is :source_changed | :waiting | :in_doubt

  flag_passes_down(chain, language, translation, distance, chain.versions.size)
}

// Rule 1: the same goes for a translation with an open doubt.
pub proof fn doubt_flags_everything_below(
  chain: Chain,
  translation: Str,
  language: Str,
  distance: Size,
) {
  require chain.versions.get(translation)?.basis is not none, chain.doubted.has(translation)
  require is_below(chain, language, translation, distance)
  claim chain.status(translation) == :in_doubt
  claim chain.status(language) is :source_changed | :waiting | :in_doubt

  flag_passes_down(chain, language, translation, distance, chain.versions.size)
}

proof fn flag_passes_down(chain: Chain, language: Str, flagged: Str, distance: Size, steps: Size) {
  require chain.basis_of(flagged) is some(old_basis)
    and (chain.doubted.has(flagged) or not chain.is_latest(old_basis))
  require is_below(chain, language, flagged, distance)
  claim not chain.is_current(language, steps)

  if distance > 0 and steps > 0 and chain.basis_of(language) is some(basis) {
    flag_passes_down(chain, basis.language, flagged, distance - 1, steps - 1)
  }
}

// ## The opposite harm: a good version is flagged, and no work can clear it

// This leaves no freedom in any status, so a program that flagged too much would break it.
pub proof fn status_is_exact(chain: Chain, language: Str) {
  claim chain.status(language) == status_by_rule(chain, language)

  current_needs_current_source(chain, language)
  if chain.basis_of(language) is some(basis) and chain.status(basis.language) == :current {
    distance = distance_to_top(chain, basis.language, chain.versions.size)
    current_has_depth(chain, basis.language, chain.versions.size)
    depth_is_under_size(chain, language, distance + 1)
    current_within(chain, basis.language, distance, chain.versions.size, chain.versions.size - 1)
  }
}

spec fn status_by_rule(chain: Chain, language: Str) -> Status {
  version = chain.versions.get(language) else return :missing
  basis = version.basis else return :current
  if chain.doubted.has(language) { return :in_doubt }
  if chain.versions.get(basis.language)?.number != basis.number { return :source_changed }
  if chain.status(basis.language) == :current { :current } else { :waiting }
}

proof fn current_has_depth(chain: Chain, language: Str, steps: Size) {
  require chain.is_current(language, steps)
  claim has_depth(chain, language, distance_to_top(chain, language, steps))

  if steps > 0 and chain.basis_of(language) is some(basis) {
    current_has_depth(chain, basis.language, steps - 1)
  }
}

proof fn current_within(chain: Chain, language: Str, depth: Int, steps: Size, fewer: Size) {
  require chain.is_current(language, steps), has_depth(chain, language, depth), depth <= fewer
  claim chain.is_current(language, fewer)

  if steps > 0 and fewer > 0 and chain.basis_of(language) is some(basis) {
    current_within(chain, basis.language, depth - 1, steps - 1, fewer - 1)
  }
}

// ## No loops

// A language is never allowed itself as a source, or anything that's below it.
pub proof fn never_translated_from_below(chain: Chain, language: Str, source: Str, distance: Size) {
  require is_below(chain, source, language, distance)
  claim not chain.can_translate(language, source)

  way_is_blocked(chain, source, language, distance, chain.versions.size)
}

proof fn way_is_blocked(chain: Chain, language: Str, avoided: Str, distance: Size, steps: Size) {
  require is_below(chain, language, avoided, distance)
  claim not chain.reaches_original(language, avoided, steps)

  if distance > 0 and steps > 0 and chain.basis_of(language) is some(basis) {
    way_is_blocked(chain, basis.language, avoided, distance - 1, steps - 1)
  }
}

// Any other version that leads back to the original is allowed, however long its way is.
pub proof fn any_other_source_is_allowed(chain: Chain, language: Str, source: Str, depth: Size) {
  require has_depth(chain, source, depth)
  require every distance in 0..=depth { not is_below(chain, source, language, distance) }
  claim chain.can_translate(language, source)

  depth_is_under_size(chain, source, depth)
  way_is_open(chain, source, language, depth, chain.versions.size)
}

proof fn way_is_open(chain: Chain, language: Str, avoided: Str, depth: Size, steps: Size) {
  require has_depth(chain, language, depth), depth <= steps
  require every distance in 0..=depth { not is_below(chain, language, avoided, distance) }
  claim chain.reaches_original(language, avoided, steps)

  prove not is_below(chain, language, avoided, 0)

  if depth > 0 and chain.basis_of(language) is some(basis) {
    prove every distance in 0..depth { not is_below(chain, basis.language, avoided, distance) } by {
      prove not is_below(chain, language, avoided, distance + 1)
    }

    way_is_open(chain, basis.language, avoided, depth - 1, steps - 1)
  }
}

// ## No walk gives up too soon

// Whether `language` leads back to an original in exactly this many steps.
pub spec fn has_depth(chain: Chain, language: Str, depth: Int) -> Bool {
  version = chain.versions.get(language) else return false
  basis = version.basis else return depth == 0
  depth > 0 and has_depth(chain, basis.language, depth - 1)
}

spec fn distance_to_top(chain: Chain, language: Str, limit: Size) -> Int {
  claim 0 <= result <= limit

  basis = chain.basis_of(language) else return 0
  if limit == 0 { 0 } else { 1 + distance_to_top(chain, basis.language, limit - 1) }
}

// The languages on the way have different depths, so none of them comes twice.
proof fn depth_is_under_size(chain: Chain, language: Str, depth: Int) {
  require has_depth(chain, language, depth)
  claim depth < chain.versions.size

  way = way_back(chain, language, depth)
  way_has_depths(chain, language, depth)
  prove every i, a in way {
    every j, b in way {
      if a == b { i == j }
    }
  } by {
    one_depth(chain, a, i, j)
  }

  pigeonhole(way, it => it, chain.versions.keys())
}

spec fn way_back(chain: Chain, language: Str, depth: Int) -> [Text] {
  if depth > 0 and chain.versions.get(language)?.basis is some(basis) {
    return way_back(chain, basis.language, depth - 1) + [Text(language)]
  }

  [Text(language)]
}

proof fn way_has_depths(chain: Chain, language: Str, depth: Int) {
  require has_depth(chain, language, depth)
  claim way_back(chain, language, depth).size == depth + 1
  claim every i, it in way_back(chain, language, depth) {
    has_depth(chain, it, i) and chain.versions.has(it)
  }

  if depth > 0 and chain.basis_of(language) is some(basis) {
    way_has_depths(chain, basis.language, depth - 1)
  }
}

proof fn one_depth(chain: Chain, language: Str, depth: Int, other: Int) {
  claim if has_depth(chain, language, depth) and has_depth(chain, language, other) {
    depth == other
  }

  if depth > 0 and chain.versions.get(language)?.basis is some(basis) {
    one_depth(chain, basis.language, depth - 1, other - 1)
  }
}
