// Text in one of the center's languages, which the browser is told the language and direction of.
import extra/diff_view
import extra/prose_diff
import ../../src/language { Language }
import ../../src/shown { ShownVersion }

pub fn direction(language: Language) -> Literal {
  if language.is_right_to_left { "rtl" } else { "ltr" }
}

pub view OwnName(language: Language) {
  <span lang={language.code} dir={direction(language)}>{language.own_name}</span>
}

pub view Wording(language: Language, text: Str) {
  <p class="wording" lang={language.code} dir={direction(language)}>{text}</p>
}

// Two wordings as one, with the words that were removed and added marked.
pub view Difference(language: Language, before: Str, after: Str) {
  <div class="difference" lang={language.code} dir={direction(language)}>
    <diff_view.Prose
      before={prose_diff.from_text(before)}
      after={prose_diff.from_text(after)}
      whole_text={true}
    />
  </div>
}

// Such as "English → French → Arabic".
pub fn route_of(version: ShownVersion) -> Text {
  if version.route.is_empty() { return "Original" }
  (version.route + [version.language]).map(it => it.name).join(" → ")
}
