// What becomes of the words that someone has typed.
import calls { Edit }
import unicode
import ./chain { Words }

// Whether a reader would see anything. `is_blank` can't say, since it takes a direction mark or a
// soft hyphen for text. Private-use characters count, as some scripts are written in nothing else.
pub fn has_ink(text: Str) -> Bool { not unicode.trim_where(text, is_invisible).is_empty() }

fn is_invisible(c: Char) -> Bool {
  c.is_space() or unicode.is_default_ignorable(c) or unicode.category(c) == :control
}

expect not has_ink(each("", "\u{200f}", "\u{2067} \u{2069}", "\u{ad}\n\u{3164}", "\u{7}"))
expect has_ink(each("9", "\u{200f}نعم\u{200f}", "\u{26a0}\u{fe0f}", "\u{e000}"))

pub fn check_has_ink(text: Str, field: Str) {
  claim succeeds == has_ink(text)

  if not has_ink(text) {
    fail calls.invalid("Enter something that can be seen.", field: field)
  }
}

// A stray space at the end, or a keyboard that encodes an accent differently, isn't a correction,
// and shouldn't send everyone downstream back to work.
pub fn tidied(typed: Str) -> Words {
  spec cleaned = unicode.nfc(unicode.trim(typed))
  claim succeeds == (not cleaned.is_blank() and has_ink(cleaned) and cleaned.char_count() <= 2_000)
  claim if succeeds { result == cleaned }

  if Words.of(unicode.nfc(unicode.trim(typed))) is some(words) and has_ink(words) { return words }
  fail calls.invalid("Enter the wording, in up to 2,000 characters.")
}

expect tidied(" cafe\u{301}\u{a0}\n") == "caf\u{e9}"
expect tidied("one\ntwo") == "one\ntwo"
expect tidied("\u{3000}") fails _

// Rule 7 rests on `Edit.over`. An edit goes over just one value, which is the one that was seen.
// The first claim is needed too, since a form's edit holds more than `Edit.of` gives it.
pub proof fn edit_replaces_only_what_was_seen<T: Owned + Copy + Equal>(
  change: Edit<T>,
  seen: T,
  typed: T,
  stored: T,
) {
  claim if change.over(seen) returns _ and change.over(stored) returns _ { stored == seen }
  claim (Edit.of(seen, typed).over(stored) returns _) == (stored == seen)
  claim Edit.of(seen, typed).over(seen) == typed
}
