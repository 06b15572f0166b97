// Text in one of the center's languages, which the browser is told the language and direction of.
import unicode
import extra/diff_view
import extra/prose_diff
import ../../src/language { Language }
import ../../src/shown { ShownVersion }

pub fn direction(language: Language) -> Literal {
  if language.is_right_to_left { "rtl" } else { "ltr" }
}

pub view OwnName(language: Language) {
  <span lang={language.code} dir={direction(language)}>{language.own_name}</span>
}

pub view Wording(language: Language, text: Str, ...p) {
  <p class="wording" lang={language.code} dir={direction(language)} ...>
    for i, line in text.split('\n').list() key i {
      if i > 0 { "\n" }
      if has_letters(line) {
        <span dir={direction(language)}>{line}</span>
      } else {
        // It takes <bdo>, since groups of Arabic digits run leftward whatever a line's `dir` is.
        <bdo dir="ltr">{without_overrides(line)}</bdo>
      }
    }
  </p>
}

// A line without any reads from left to right in every language, as a phone number has to.
pub fn has_letters(line: Str) -> Bool { line.chars.any(unicode.is_letter) }

// Pasted numbers often come with invisible characters that would overrule a <bdo>.
fn without_overrides(line: Str) -> Text {
  unicode.split_where(line, c => c is '\u{202a}'..='\u{202e}' | '\u{2066}'..='\u{2069}').join("")
}

// Two wordings as one, with the words that were removed and added marked.
pub view Difference(language: Language, before: Str, after: Str) {
  <div class="difference" lang={language.code} dir={direction(language)}>
    <diff_view.Prose
      before={prose_diff.from_text(before)}
      after={prose_diff.from_text(after)}
      whole_text={true}
    />
  </div>
}

// Such as "English → French → Arabic".
pub fn route_of(version: ShownVersion) -> Text {
  if version.route.is_empty() { return "Original" }
  (version.route + [version.language]).map(it => it.name).join(" → ")
}
