import test_tabs { BrowserTab, css, open_blank_tab, open_tab, wait }
import ./helpers { SilentSpeaker, drafted, lamb, open_editor, write_tune }
import ./speaker { Speaker }

with test_tabs, Speaker = SilentSpeaker {}

// The loop's length and the par.
fn choices(tab: BrowserTab) -> List<Text> {
  tab.texts(css("dialog .segmented [aria-pressed=true]"))
}

test "the editor stops the music, and opens with an empty loop of 24 pulses at par 3" {
  tab = open_tab("/")
  tab.click(each("Play the rings", "Hear the tune"))
  wait(1s)
  open_editor(tab)
  played = Speaker.play.calls.size
  expect drafted(tab) == ".".repeat(24) and choices(tab) == ["24", "3"]
  wait(10s)
  tab.click("Close")
  wait(1s)
  expect played > 0 and Speaker.play.calls.size == played
}

test "the whole draft survives closing and reloading, with the notes past a shortened end" {
  tab = open_tab("/")
  open_editor(tab)
  write_tune(tab, lamb)
  tab.type("Title", "Lamb ")
  tab.click("Par 6")
  tab.click("18 pulses")
  if each(true, false) { tab.reload() } else { tab.click("Close") }
  open_editor(tab)
  expect drafted(tab) == "5..4..3..4..5..5.." and choices(tab) == ["18", "6"]
  expect tab.value("Title") == "Lamb "
  tab.click("24 pulses")
  expect drafted(tab) == lamb
}

test "clearing takes the notes past the end too" {
  tab = open_tab("/")
  open_editor(tab)
  write_tune(tab, lamb)
  for label in ["18 pulses", "Clear all notes", "32 pulses"] { tab.click(label) }

  expect drafted(tab) == ".".repeat(32)
}

test "a title stops at 40 characters, in any script" {
  tab = open_tab("/")
  open_editor(tab)
  letter = each("a", "友", "🎵", "कि")
  tab.type("Title", letter.repeat(42))
  expect tab.value("Title") == letter.repeat(40)
}

test "two tabs write on one draft" {
  (first, second) = (open_tab("/"), open_tab("/"))
  for tab in [first, second] { open_editor(tab) }
  write_tune(first, "1" + ".".repeat(23))
  write_tune(second, ".2" + ".".repeat(16))
  expect drafted(first) == "12" + ".".repeat(16)
}

test "a saved draft that's damaged gives an empty one" {
  tab = open_blank_tab()
  high_notes = "\{\"notes\":[{"6,".repeat(31)}6]}"
  tab.store(
    :local,
    "third-melody.draft",
    each(`{"notes":[1]}`, `{"length":20}`, `{"par":7}`, high_notes),
  )
  tab.visit("/")
  open_editor(tab)
  expect drafted(tab) == ".".repeat(24) and choices(tab) == ["24", "3"]
}
