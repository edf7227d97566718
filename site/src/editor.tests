import test_tabs { BrowserTab, css, open_blank_tab, open_tab, wait }
import ./helpers { SilentSpeaker, drafted, lamb, note_at, open_editor, write_tune }
import ./speaker { Speaker }

with test_tabs, Speaker = SilentSpeaker {}

// The loop's length and the par.
fn choices(tab: BrowserTab) -> List<Text> {
  tab.texts(css("dialog .segmented [aria-pressed=true]"))
}

test "the editor stops the music, and opens with an empty loop of 24 pulses at par 3" {
  tab = open_tab("/")
  tab.click(each("Play the rings", "Hear the tune"))
  wait(1s)
  open_editor(tab)
  played = Speaker.play.calls.size
  expect drafted(tab) == ".".repeat(24) and choices(tab) == ["24", "3"]
  wait(10s)
  tab.click("Close")
  wait(1s)
  expect played > 0 and Speaker.play.calls.size == played
}

test "the whole draft survives closing and reloading, with the notes past a shortened end" {
  tab = open_tab("/")
  open_editor(tab)
  write_tune(tab, lamb)
  tab.type("Title", "Lamb ")
  tab.click("Par 6")
  tab.click("18 pulses")
  if each(true, false) { tab.reload() } else { tab.click("Close") }
  open_editor(tab)
  expect drafted(tab) == "5..4..3..4..5..5.." and choices(tab) == ["18", "6"]
  expect tab.value("Title") == "Lamb "
  tab.click("24 pulses")
  expect drafted(tab) == lamb
}

test "clearing takes the notes past the end too" {
  tab = open_tab("/")
  open_editor(tab)
  write_tune(tab, lamb)
  for label in ["18 pulses", "Clear all notes", "32 pulses"] { tab.click(label) }

  expect drafted(tab) == ".".repeat(32)
}

test "a title stops at 40 characters, in any script" {
  tab = open_tab("/")
  open_editor(tab)
  letter = each("a", "友", "🎵", "कि")
  tab.type("Title", letter.repeat(42))
  expect tab.value("Title") == letter.repeat(40)
}

test "two tabs write on one draft" {
  (first, second) = (open_tab("/"), open_tab("/"))
  for tab in [first, second] { open_editor(tab) }
  write_tune(first, "1" + ".".repeat(23))
  write_tune(second, ".2" + ".".repeat(16))
  expect drafted(first) == "12" + ".".repeat(16)
}

test "a saved draft that's damaged gives an empty one" {
  tab = open_blank_tab()
  high_notes = "\{\"notes\":[{"6,".repeat(31)}6]}"
  tab.store(
    :local,
    "third-melody.draft",
    each(`{"notes":[1]}`, `{"length":20}`, `{"par":7}`, high_notes),
  )
  tab.visit("/")
  open_editor(tab)
  expect drafted(tab) == ".".repeat(24) and choices(tab) == ["24", "3"]
}

test "the draft plays round and round in its own rhythm, until it's stopped or the editor closes" {
  tab = open_tab("/?puzzle=11")
  open_editor(tab)
  write_tune(tab, "2..1.4............")
  tab.click("Play the draft")
  wait(7s)
  tab.click(each("Stop the draft", "Close"))
  wait(5s)
  calls = Speaker.play.calls[3..]
  expect calls.map(call => "{call.args.tone.bar}").join("") == "214".repeat(4)
  expect calls[..4].map(call => (call.args.at - calls[0].args.at) / 115_000) == [0, 3, 5, 18]
  expect tab.count(css(".is-sounding")) == 0
}

test "the draft's cursor waits for the speakers, and marks nothing of the puzzle behind"
    with Speaker = SilentSpeaker { delay: 230ms } {
  tab = open_tab("/?puzzle=2")
  open_editor(tab)
  tab.click("32 pulses")
  tab.click("Play the draft")
  wait(250ms)
  expect tab.count(css(".is-sounding")) == 0
  wait(120ms + 115ms * 28)
  expect tab.texts(css(".is-sounding span")).join("").ends_with("29")
  expect tab.count(css(".cursor, .playhead, .is-struck")) == 0

  // A note that's placed while it plays is heard when its turn comes, in the shorter loop.
  tab.click(note_at(5, 1))
  tab.click("18 pulses")
  wait(115ms * 18)
  expect Speaker.play.calls.map(call => Int(call.args.tone.bar)) == [1, 1]
}
