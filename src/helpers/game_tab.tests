// Opening a game's screen, using it, and reading what it shows.
import test_tabs { BrowserTab, css }
import server/scenarios { TestClient }
import ../../share/music { Note }

// The sound is turned off first, since it would move the test to Chromium, which is much slower.
pub fn open_game(person: TestClient, code: Str) -> BrowserTab {
  tab = person.open_tab("/")
  tab.click("Mute")
  tab.visit("/games/{code}")
  tab
}

pub fn lay_on_page(tab: BrowserTab, step: Int, note: Note) {
  tab.click("Note {note.letter}")
  tab.click("Step {step}")
  tab.click("Lay {note.letter} on step {step}")
}

// Each row of notes that matches, written as in "CDE".
pub fn melodies(tab: BrowserTab, within: Str) -> List<Text> {
  tab.texts(css("{within} .melody")).map(text => text.replace(" ", ""))
}

pub const wins = "This run wins you the game."
pub const plays = "This run plays your tune."

// The forecast that's shown, or "". A screen reader has to give the same with the button.
pub fn forecast_on(tab: BrowserTab) -> Text {
  shown = tab.texts(css(".forecast")).join("")
  has_button = tab.is_visible("Release the ball")
  id = if has_button { tab.attribute("Release the ball", "aria-describedby") } else { none }
  expect shown == if id is some(described_by) { tab.texts(css("#{described_by}"))[0] } else { "" }
  shown
}

// A screen reader may skip a status line that arrives with its text, so there's always just the
// one.
pub fn announced(tab: BrowserTab) -> Text {
  lines = tab.texts(css(".shell [role=status]"))
  expect lines.size == 1
  copy lines[0]
}
