// A version as the page is sent it. There's nothing here that a visitor may not see.
import ./access
import ./chain { Chain, Status, Words }
import ./language { Language }
import ./state { State }

// `route` has the languages that it came through, from the original to its own source.
pub data ShownVersion {
  language: Language,
  text: Words,
  number: Int,
  status: Status,
  route: List<Language>,
}

pub fn version(db: State, chain: Chain, code: Str) -> ShownVersion? {
  saved = try chain.versions.get(code)
  ShownVersion {
    language: access.language(db, code),
    text: saved.text,
    number: saved.number,
    status: chain.status(code),
    route: chain.upstream(code).reversed().map(it => access.language(db, it)),
  }
}

// The original is first, and each version is followed by those that were made from it.
pub fn versions(db: State, chain: Chain) -> List<ShownVersion> {
  all = chain.versions.keys().filter_map(code => version(db, chain, code))
  all.sorted_by(it => it.route.map(source => source.name) + [it.language.name])
}
