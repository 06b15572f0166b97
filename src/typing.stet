// Cleans up a wording that someone has typed.
import calls
import unicode
import ./chain { Words }

// A stray space at the end, or a keyboard that encodes an accent differently, isn't a correction,
// and shouldn't send everyone downstream back to work.
pub fn tidied(typed: Str) -> Words {
  Words.of(unicode.nfc(unicode.trim(typed)))
    else fail calls.invalid("Enter the wording, in up to 2,000 characters.")
}

expect tidied(" cafe\u{301}\u{a0}\n") == "caf\u{e9}"
expect tidied("one\ntwo") == "one\ntwo"
expect tidied("\u{3000}") fails _
