// Helpers for opening a screen, and for reading back what it shows.
import test_tabs { BrowserTab, css }
import server/scenarios { TestClient }
import ./people { invited }
import ./samples { Sample }

// ## Opening a screen, as the lead unless there's a `reader`

pub fn open_layers(sample: Sample, reader: TestClient? = none) -> BrowserTab {
  (reader else sample.lead).open_tab("/programs/{sample.id}?tab=layers")
}

pub fn open_history(sample: Sample, reader: TestClient? = none) -> BrowserTab {
  (reader else sample.lead).open_tab("/programs/{sample.id}?tab=history")
}

pub fn open_storm(sample: Sample, name: Str, reader: TestClient? = none) -> BrowserTab {
  tab = (reader else sample.lead).open_tab("/programs/{sample.id}")
  tab.click(name)
  tab
}

// Invites one of the reinsurer's own people, who goes to its statement from their first screen.
pub fn open_statement(sample: Sample, reinsurer_id: Str, person: Str = "pat") -> BrowserTab {
  tab = invited(person, works_for: reinsurer_id).0.open_tab("/")
  tab.click(sample.program().details.title())
  tab
}

// ## Reading it

// The table that has this label, with a line for each row and a bar between its cells.
pub fn table_in(tab: BrowserTab, label: Str) -> List<Text> {
  table = "table[aria-label='{label}']"
  width = tab.count(css("{table} thead th"))
  cells = tab.texts(css("{table} th, {table} td")).map(text => text.words().list().join(" "))
  cells.filter(text => not text.is_empty()).chunks(width).map(row => row.join(" | "))
}

// The heading and lines of a notice or of an entry in the history. The newest is at 0.
pub fn wording_at(tab: BrowserTab, position: Int) -> List<Text> {
  entry = ".timeline > :nth-child({position + 1})"
  tab.texts(css("{entry} h3, {entry} .facts li"))
}

// Whether the screen has any of the figures that come with a premium.
pub fn shows_premiums(tab: BrowserTab) -> Bool {
  shown = tab.screen()
  ["premium", "Premium", "Net", "cost"].any(word => shown.contains(word))
}

// Presses Download, and returns the file's lines.
pub fn download(tab: BrowserTab) -> List<Text> {
  tab.click("Download")
  tab.downloads()[0].text().replace("\r", "").trim().split('\n').list().map(line => Text(line))
}
