// What's true of all the rows, always. A new server starts out valid, and `State.rules` proves that
// every change leaves it so. None of this runs.
part of state

pub type Versions = store.Table<(Text, Text), Version>
type History = store.Table<(Text, Text, Text), Private<Entry>>

pub spec fn State.is_valid(self) -> Bool {
  @has_valid_languages()
    and @has_valid_assignments()
    and @has_valid_phrases()
    and @has_valid_versions()
    and @has_valid_doubts()
    and is_rooted(@versions)
    and is_on_record(@versions, @history)
}

pub proof fn new_state_is_valid() { claim State {}.is_valid() }

// Each language is filed under its own code.
spec fn State.has_valid_languages(self) -> Bool {
  every code: Text {
    if @languages.row(code) is some(language) { language.code == code }
  }
}

// Nobody is assigned to a language that's been removed.
spec fn State.has_valid_assignments(self) -> Bool {
  every user_id: Text {
    every code: Text {
      if @assignments.row((user_id, code)) is not none { @languages.row(code) is not none }
    }
  }
}

// Each phrase has its original.
spec fn State.has_valid_phrases(self) -> Bool {
  every id: Text {
    if @phrases.row(id) is some(phrase) {
      @versions.row((id, phrase.original)) is some(original) and original.basis is none
    }
  }
}

// A version's phrase and language exist. Unless it's the original, it's marked against a wording
// that has existed.
spec fn State.has_valid_versions(self) -> Bool {
  every id: Text {
    every code: Text {
      if @versions.row((id, code)) is some(version) {
        @phrases.row(id) is some(phrase)
          and @languages.row(code) is not none
          and version.number >= 1
          and if version.basis is some(basis) {
            @versions.row((id, basis.language)) is some(source)
              and 1 <= basis.number <= source.number
          } else {
            phrase.original == code
          }
      }
    }
  }
}

// ## The doubts

// A saved doubt, if the team can open it.
pub spec fn State.doubt_at(self, key: DoubtKey) -> Doubt? {
  opened(@doubts.row(key), private_rows.read_as(team))
}

pub spec fn State.is_open(self, key: DoubtKey) -> Bool {
  @doubt_at(key) is some(doubt) and doubt.closing is none
}

// Statuses go by `open_doubts`, which has just the doubts that are open.
pub spec fn State.has_valid_doubts(self) -> Bool {
  every key: DoubtKey { (@open_doubts.row(key) is not none) == @is_open(key) }
}

// ## The history

spec fn is_on_record(versions: Versions, history: History) -> Bool {
  opaque
  has_every_wording(versions, history) and has_true_wordings(versions, history)
}

// The version that an entry records, if the team can open it.
pub spec fn recorded(stored: Private<Entry>?) -> Version? {
  opaque
  (try stored).read(private_rows.read_as(team))?.version
}

// Each wording that a version has had is in its history.
spec fn has_every_wording(versions: Versions, history: History) -> Bool {
  every id: Text {
    every code: Text {
      every number: Int {
        if versions.row((id, code)) is some(version) and 1 <= number <= version.number {
          has_wording(history, id, code, number)
        }
      }
    }
  }
}

spec fn has_wording(history: History, id: Str, code: Str, number: Int) -> Bool {
  any entry_id: Text {
    recorded(history.row((id, code, entry_id)))?.number == number
  }
}

// No entry is ahead of its version, and one with the same number has the same words.
spec fn has_true_wordings(versions: Versions, history: History) -> Bool {
  every id: Text {
    every code: Text {
      every entry_id: Text {
        if history.row((id, code, entry_id)) is not none {
          recorded(history.row((id, code, entry_id))) is some(then)
            and versions.row((id, code)) is some(now)
            and (then.number < now.number or (then.number == now.number and then.text == now.text))
        }
      }
    }
  }
}

// ## The way back to the original

// A count with no upper limit, which an Int has.
spec data Steps { count: Int }

pub spec fn is_rooted(versions: Versions) -> Bool {
  opaque
  every id: Text {
    every code: Text {
      if versions.row((id, code)) is not none { leads_back(versions, id, code) }
    }
  }
}

spec fn leads_back(versions: Versions, id: Str, code: Str) -> Bool {
  any steps: Steps { leads_back_in(versions, id, code, steps.count) }
}

// Whether following each version's source comes to one that has none, in at most this many steps.
spec fn leads_back_in(versions: Versions, id: Str, code: Str, steps: Int) -> Bool {
  version = versions.row((id, code)) else return false
  basis = version.basis else return steps >= 0
  steps > 0 and leads_back_in(versions, id, basis.language, steps - 1)
}
