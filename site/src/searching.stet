// What the searches on Notices and Phrases compare.
import text_search
import unicode

// Texts that differ only in case, accents, encoding or spacing have the same key.
pub fn key(text: Str) -> Text {
  unicode.words(text_search.fold(unicode.nfkc(text))).join(" ")
}

// Whether `text` has the words of `search`, one after another.
pub fn has_phrase(text: Str, search: Str) -> Bool {
  search.is_empty() or key(text).contains(key(search))
}

// Whether `text` has each word of `search`, anywhere.
pub fn has_words(text: Str, search: Str) -> Bool {
  if search.is_empty() { return true }
  (text_key, search_key) = (key(text), key(search))
  search_key.words().list().all(word => text_key.contains(word))
}
