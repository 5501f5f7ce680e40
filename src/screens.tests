// Helpers for reading back what a screen shows.
import test_tabs { BrowserTab, css }

// The table that has this label, with a line for each row and a bar between its cells.
pub fn table_in(tab: BrowserTab, label: Str) -> List<Text> {
  table = "table[aria-label='{label}']"
  width = tab.count(css("{table} thead th"))
  cells = tab.texts(css("{table} th, {table} td")).map(text => text.words().list().join(" "))
  cells.filter(text => not text.is_empty()).chunks(width).map(row => row.join(" | "))
}

// The heading and lines of a notice or of an entry in the history. The newest is at 0.
pub fn wording_at(tab: BrowserTab, position: Int) -> List<Text> {
  entry = ".timeline > :nth-child({position + 1})"
  tab.texts(css("{entry} h3, {entry} .facts li"))
}

// Whether the screen has any of the figures that come with a premium.
pub fn shows_premiums(tab: BrowserTab) -> Bool {
  shown = tab.screen()
  ["premium", "Premium", "Net", "cost"].any(word => shown.contains(word))
}
