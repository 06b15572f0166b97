// Text in one of the center's languages, which the browser is told the language and direction of.
import ../../src/language { Language }
import ../../src/shown { ShownVersion }

pub fn direction(language: Language) -> Literal {
  if language.is_right_to_left { "rtl" } else { "ltr" }
}

pub view OwnName(language: Language) {
  <span lang={language.code} dir={direction(language)}>{language.own_name}</span>
}

pub view Wording(language: Language, text: Str) {
  <p class="wording" lang={language.code} dir={direction(language)}>{text}</p>
}

// Such as "English → French → Arabic".
pub fn route_of(version: ShownVersion) -> Text {
  if version.route.is_empty() { return "Original" }
  (version.route + [version.language]).map(it => it.name).join(" → ")
}
