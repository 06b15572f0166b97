// Reads what a page marks as changed, inside the elements that a CSS selector matches.
import test_tabs { BrowserTab, css }

pub fn added(tab: BrowserTab, inside: Str) -> List<Text> { tab.texts(css("{inside} ins")) }

// What's marked as removed, and then as added.
pub fn marked(tab: BrowserTab, inside: Str) -> List<Text> {
  tab.texts(css("{inside} del")) + added(tab, inside)
}
