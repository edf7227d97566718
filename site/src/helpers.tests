import test_tabs { BrowserTab, css }
import ./score { Tone }
import ./speaker { Speaker }

// The bars of one fragment, in the order that they're played.
pub fn notes_of(tab: BrowserTab, fragment: Str) -> Text {
  (tab.attribute(fragment, "aria-description") else "").replace("Bars ", "")
}

// The low notes in the middle of the wheel, from the top of the loop.
pub fn low_notes(tab: BrowserTab) -> Text { tab.texts(css(".third-voice .heard")).join("") }

pub fn prompt(tab: BrowserTab) -> Text { tab.texts(css(".prompt p")).join("") }

pub fn moves_line(tab: BrowserTab) -> Text { tab.texts(css(".move-bar p")).join("") }

pub fn solve_first_puzzle(tab: BrowserTab) {
  for _ in 0..4 { tab.click("Turn the inner ring counterclockwise") }
}

pub data SilentSpeaker {}

pub SilentSpeaker is Speaker {
  fn wake(self) {}

  fn play(self, _tone: Tone, _at: Int) {}
}

pub fn heading(tab: BrowserTab) -> Text { tab.texts(css(".intro h2")).join("") }
