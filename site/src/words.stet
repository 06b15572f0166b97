// Text in one of the center's languages, which the browser is told the language and direction of.
import ../../src/language { Language }

pub fn direction(language: Language) -> Literal {
  if language.is_right_to_left { "rtl" } else { "ltr" }
}

pub view OwnName(language: Language) {
  <span lang={language.code} dir={direction(language)}>{language.own_name}</span>
}
