// A version as the page is sent it. Anyone outside the team is sent it through `for_visitors`.
import ../share/status { Status }
import ./access
import ./chain { Chain, Words }
import ./language { Language }
import ./state { State }

// `route` has the languages that it came through, from the original to its own source.
pub data ShownVersion {
  language: Language,
  text: Words,
  number: Int,
  status: Status,
  route: List<Language>,
}

// Whether this has the words and the number that are saved for that phrase and language, and the
// status that they truly have. In public, "In doubt" has to be "Awaiting another look".
pub spec fn ShownVersion.is_true(self, db: State, id: Str, code: Str, is_public: Bool) -> Bool {
  status = db.true_status(id, code)
  db.languages.row(code) == @language
    and db.versions.row((id, code)) is some(saved)
    and @text == saved.text
    and @number == saved.number
    and @status == if is_public and status == :in_doubt { Status.source_changed } else { status }
}

spec fn ShownVersion.is_from(self, db: State, chain: Chain, code: Text) -> Bool {
  db.languages.row(code) == @language
    and chain.versions.get(code) is some(saved)
    and @text == saved.text
    and @number == saved.number
    and @status == chain.status(code)
}

pub fn version(db: State, chain: Chain, code: Str) -> ShownVersion? {
  claim if succeeds {
    if result is some(it) { it.is_from(db, chain, code) } else { not chain.versions.has(code) }
  }

  saved = try chain.versions.get(code)
  ShownVersion {
    language: access.language(db, code),
    text: saved.text,
    number: saved.number,
    status: chain.status(code),
    route: chain.upstream(code).reversed().map(it => access.language(db, it)),
  }
}

pub fn ShownVersion.for_visitors(take self) -> ShownVersion {
  @status = @status.hiding_doubt()
  self
}

// The original is first, and each version is followed by those that were made from it.
pub fn versions(db: State, chain: Chain) -> List<ShownVersion> {
  claim if succeeds {
    every it in result {
      any code in chain.versions.keys() { it.is_from(db, chain, code) }
    }
  }

  all = chain.versions.keys().filter_map(code => version(db, chain, code))
  all.sorted_by(it => it.route.map(source => source.name) + [it.language.name])
}
