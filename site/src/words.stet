// Text in one of the center's languages, which the browser is told the language and direction of.
import diff { ChangeKind, Segment }
import unicode
import ../../src/language { Language }
import ../../src/shown { ShownVersion }
import ./original { is_original }

pub fn direction(language: Language) -> Literal {
  if language.is_right_to_left { "rtl" } else { "ltr" }
}

pub view OwnName(language: Language) {
  <span lang={language.code} dir={direction(language)}>{language.own_name}</span>
}

pub view Wording(language: Language, text: Str, ...Lines) {
  <Lines class="wording" language={language} segments={[Segment { kind: :same, text }]} .../>
}

// Two wordings, with the words that were removed and added marked. Each is drawn whole, since the
// other's words in its midst would change the order that it reads in.
pub view Difference(language: Language, before: Str, after: Str) {
  segments = diff.words(before, after)

  <div class="difference">
    if not before.is_empty() {
      <small class="muted">"Before"</small>
      <Lines language={language} segments={segments.filter(it => it.kind != :added)}/>
    }
    <small class="muted">"After"</small>
    <Lines language={language} segments={segments.filter(it => it.kind != :removed)}/>
  </div>
}

// The same, for two wordings that may read alike, though there were saves between them.
pub view WhatChanged(language: Language, before: Str, after: Str) {
  if before == after {
    <p class="reads-as-before">"It was changed and then changed back, so it reads as it did."</p>
  } else {
    <Difference language={language} before={before} after={after}/>
  }
}

// Every wording is drawn by this, so it reads in one order everywhere.
view Lines(language: Language, segments: [Segment], ...p) {
  <p lang={language.code} dir={direction(language)} ...>
    for i, line in lines_of(segments) key i {
      if line.parts.any(it => has_letters(it.text)) {
        <span dir={direction(language)}>
          for j, part in line.parts key j { <Marked kind={part.kind} text={part.text}/> }
        </span>
      } else {
        // It takes <bdo>, since groups of Arabic digits run leftward whatever a line's `dir` is.
        <bdo dir="ltr">
          for j, part in line.parts key j {
            <Marked kind={part.kind} text={without_overrides(part.text)}/>
          }
        </bdo>
      }
      if line.ending is some(kind) { <Marked kind={kind} text="\n"/> }
    }
  </p>
}

view Marked(kind: ChangeKind, text: Str) {
  match kind {
    :removed => <del class.break={text == "\n"}>{text}</del>
    :added => <ins class.break={text == "\n"}>{text}</ins>
    :same | :collapsed => "{text}"
  }
}

// `ending` says what became of the line break after it. The last line has none.
data Line { parts: List<Segment> = [], ending: ChangeKind? = none }

fn lines_of(segments: [Segment]) -> List<Line> {
  var lines: List<Line> = [Line {}]
  for segment in segments {
    for i, text in segment.text.split('\n').list() {
      if i > 0 {
        lines[lines.size - 1].ending = segment.kind
        lines.push(Line {})
      }

      if not text.is_empty() {
        lines[lines.size - 1].parts.push(Segment { ..segment, text })
      }
    }
  }

  lines
}

// A line without any reads from left to right in every language, as a phone number has to.
pub fn has_letters(line: Str) -> Bool { line.chars.any(unicode.is_letter) }

// Pasted numbers often come with invisible characters that would overrule a <bdo>.
fn without_overrides(line: Str) -> Text {
  unicode.split_where(line, c => c is '\u{202a}'..='\u{202e}' | '\u{2066}'..='\u{2069}').join("")
}

// Such as "English → French → Arabic".
pub fn route_of(version: ShownVersion) -> Text {
  if is_original(version) { return "Original" }
  (version.route + [version.language]).map(it => it.name).join(" → ")
}
