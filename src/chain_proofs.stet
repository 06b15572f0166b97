// What's proved about every chain, however long. None of this runs.
part of chain

// ## The brief's rule

// A translation is current only if its source is current, and unchanged since it was translated.
pub proof fn current_needs_current_source(chain: Chain, language: Str) {
  claim if chain.status(language) == :current
      and chain.versions.get(language) is some(version)
      and version.basis is some(basis) {
    chain.status(basis.language) == :current
      and chain.versions.get(basis.language) is some(source)
      and source.number == basis.number
  }

  if chain.basis_of(language) is some(basis) and chain.versions.size > 0 {
    stays_current(chain, basis.language, chain.versions.size)
  }
}

proof fn stays_current(chain: Chain, language: Str, steps: Size) {
  require steps > 0
  claim if chain.is_current(language, steps - 1) { chain.is_current(language, steps) }

  if steps > 1 and chain.basis_of(language) is some(basis) {
    stays_current(chain, basis.language, steps - 1)
  }
}

// ## The harm: a reader trusts a version that a correction hasn't reached

// Whether `language` was translated from `above`, in exactly this many steps.
spec fn is_below(chain: Chain, language: Str, above: Str, steps: Size) -> Bool {
  if steps == 0 { return language == above }
  chain.versions.get(language) is some(version)
    and version.basis is some(basis)
    and is_below(chain, basis.language, above, steps - 1)
}

// If a translation was made before its source's words were corrected, then it isn't current, and
// nor is anything that was translated from it, at any distance.
pub proof fn correction_flags_everything_below(
  chain: Chain,
  translation: Str,
  made_from: Basis,
  old_source: Version,
  new_text: Words,
  new_basis: Basis?,
  language: Str,
  distance: Size,
) {
  require chain.versions.get(translation) is some(version) and version.basis == made_from
  require made_from.number <= old_source.number and new_text != old_source.text
  require chain.versions.get(made_from.language) == revised(old_source, new_text, new_basis)
  require is_below(chain, language, translation, distance)
  claim chain.status(language) is :source_changed | :waiting

  flag_passes_down(chain, language, translation, distance, chain.versions.size)
}

proof fn flag_passes_down(chain: Chain, language: Str, flagged: Str, distance: Size, steps: Size) {
  require chain.basis_of(flagged) is some(old_basis) and not chain.is_latest(old_basis)
  require is_below(chain, language, flagged, distance)
  claim not chain.is_current(language, steps)

  if distance > 0 and steps > 0 and chain.basis_of(language) is some(basis) {
    flag_passes_down(chain, basis.language, flagged, distance - 1, steps - 1)
  }
}

// ## No loops

// A language is never allowed itself as a source, or anything that's below it.
pub proof fn never_translated_from_below(chain: Chain, language: Str, source: Str, distance: Size) {
  require is_below(chain, source, language, distance)
  claim not chain.can_translate(language, source)

  way_is_blocked(chain, source, language, distance, chain.versions.size)
}

proof fn way_is_blocked(chain: Chain, language: Str, avoided: Str, distance: Size, steps: Size) {
  require is_below(chain, language, avoided, distance)
  claim not chain.reaches_original(language, avoided, steps)

  if distance > 0 and steps > 0 and chain.basis_of(language) is some(basis) {
    way_is_blocked(chain, basis.language, avoided, distance - 1, steps - 1)
  }
}
