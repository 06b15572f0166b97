import ../../src/typing { tidied }

test "any wording is found by what was typed, in the midst of a notice" (typed: Text) {
  saved = tidied(typed) catch _ { return }
  expect has_phrase("Title {saved} more", typed) and has_words("Title {saved}", typed)
}

expect not has_phrase("closed all day today", "closed today")
expect has_words("closed all day today", "today CLOSED")

// Drawn text seldom has an accent with no letter to sit on.
test "a wording that begins with an accent, or has one alone, is found too" {
  accent = each("\u{301}", "\u{306}", "\u{64e}", "\u{5b8}", "\u{9bc}", "\u{3099}", "\u{b4}")
  typed = each("{accent}a", " {accent}a ", "a {accent} b", "a\n{accent}")
  expect has_phrase("Title {tidied(typed)} more", typed)
}
