// A language that the center keeps its phrases in. All of this is public.
import fields
import json { Json }

// A tag such as "es" or "zh-hant". Browsers and screen readers choose a font and a voice by it.
pub type Code = Text
  where 2 <= it.size <= 16 and it.bytes.all(c => c is 'a'..='z' | '0'..='9' | '-'),
    "Enter a short code in lower case, such as es or zh-hant."

pub type Name = Text
  where not it.is_blank() and it.char_count() <= 40, "Enter a name of up to 40 characters."

pub type Label = Text where it.char_count() <= 60, "Keep this to 60 characters."

// What a reader of the language is told about a version. A blank one is shown in English.
pub data Labels { current: Label = "", awaiting: Label = "", missing: Label = "" }

pub data Language {
  key code: Code,
  name: Name,
  own_name: Name,
  is_right_to_left: Bool = false,
  labels: Labels = Labels {},
}

pub Language is Json, fields.Fields
