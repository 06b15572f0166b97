// What's true of all the rows, always. A new server starts out valid, and `State.rules` proves that
// every change leaves it so. None of this runs.
part of state

pub spec fn State.is_valid(self) -> Bool {
  @has_valid_languages()
    and @has_valid_assignments()
    and @has_valid_phrases()
    and @has_valid_versions()
}

pub proof fn new_state_is_valid() { claim State {}.is_valid() }

// Each language is filed under its own code.
spec fn State.has_valid_languages(self) -> Bool {
  every code: Text {
    if @languages.row(code) is some(language) { language.code == code }
  }
}

// Nobody is assigned to a language that's been removed.
spec fn State.has_valid_assignments(self) -> Bool {
  every user_id: Text {
    every code: Text {
      if @assignments.row((user_id, code)) is not none { @languages.row(code) is not none }
    }
  }
}

// Each phrase has its original.
spec fn State.has_valid_phrases(self) -> Bool {
  every id: Text {
    if @phrases.row(id) is some(phrase) {
      @versions.row((id, phrase.original)) is some(original) and original.basis is none
    }
  }
}

// A version's phrase and language exist. Unless it's the original, it's marked against a wording
// that has existed.
spec fn State.has_valid_versions(self) -> Bool {
  every id: Text {
    every code: Text {
      if @versions.row((id, code)) is some(version) {
        @phrases.row(id) is some(phrase)
          and @languages.row(code) is not none
          and version.number >= 1
          and if version.basis is some(basis) {
            @versions.row((id, basis.language)) is some(source)
              and 1 <= basis.number <= source.number
          } else {
            phrase.original == code
          }
      }
    }
  }
}
