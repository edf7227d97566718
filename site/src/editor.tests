import test_tabs { BrowserTab, css, open_tab, role, wait }
import ./helpers {
  all_that_is_saved, drafted, follow_hint, heading, hide_as, moves_line, note_at, open_editor,
  open_with_saved, peek_at_handmade, prompt, rings_shown, tune_to_find, win_handmade, write_tune,
}
import ./listening { SilentSpeaker, bars_played, times_played, tone_count }
import ./samples { awkward_title, lamb }
import ./speaker { Speaker }

with test_tabs, Speaker = SilentSpeaker {}

// The loop's length and the par.
fn choices(tab: BrowserTab) -> List<Text> {
  tab.texts(css("dialog .segmented [aria-pressed=true]"))
}

test "the editor stops the music, and opens with an empty loop of 24 pulses at par 3" {
  tab = open_tab("/")
  tab.click(each("Play the rings", "Hear the tune"))
  wait(1s)
  open_editor(tab)
  played = tone_count()
  expect drafted(tab) == ".".repeat(24) and choices(tab) == ["24", "3"]
  wait(10s)
  tab.click("Close")
  wait(1s)
  expect played > 0 and tone_count() == played
}

test "the whole draft survives closing and reloading, with the notes past a shortened end" {
  tab = open_tab("/")
  open_editor(tab)
  write_tune(tab, lamb)
  tab.type("Title", "Lamb ")
  tab.click("Par 6")
  tab.click("18 pulses")
  if each(true, false) { tab.reload() } else { tab.click("Close") }
  open_editor(tab)
  expect drafted(tab) == "5..4..3..4..5..5.." and choices(tab) == ["18", "6"]
  expect tab.value("Title") == "Lamb "
  tab.click("24 pulses")
  expect drafted(tab) == lamb
}

test "clearing takes the notes past the end too" {
  tab = open_tab("/")
  open_editor(tab)
  write_tune(tab, lamb)
  for label in ["18 pulses", "Clear all notes", "32 pulses"] { tab.click(label) }

  expect drafted(tab) == ".".repeat(32)
}

test "a title stops at 40 characters, in any script" {
  tab = open_tab("/")
  open_editor(tab)
  letter = each("a", "友", "🎵", "कि")
  tab.type("Title", letter.repeat(42))
  expect tab.value("Title") == letter.repeat(40)
}

test "typing at the start of a full title drops its end" {
  tab = open_tab("/")
  open_editor(tab)
  tab.type("Title", "Happy birthday to you, dear Grandma Rose")
  for key in ["home", "shift+o", "h", "space"] { tab.press(key) }
  expect tab.value("Title") == "Oh Happy birthday to you, dear Grandma R"
  tab.reload()
  open_editor(tab)
  expect tab.value("Title") == "Oh Happy birthday to you, dear Grandma R"
}

test "a saved draft that's damaged gives an empty one" {
  high_notes = "\{\"notes\":[{"6,".repeat(31)}6]}"
  tab = open_with_saved("/", [
    ("draft", each(`{"notes":[1]}`, `{"length":20}`, `{"par":7}`, high_notes)),
  ])
  open_editor(tab)
  expect drafted(tab) == ".".repeat(24) and choices(tab) == ["24", "3"]
}

test "the draft plays round and round in its own rhythm, until it's stopped or the editor closes" {
  tab = open_tab("/?puzzle=11")
  open_editor(tab)
  write_tune(tab, "2..1.4............")
  tab.click("Play the draft")
  wait(7s)
  tab.click(each("Stop the draft", "Close"))
  wait(5s)

  // The first three tones were heard as the notes were placed.
  expect bars_played(from: 3).map(bar => "{bar}").join("") == "214".repeat(4)
  times = times_played(from: 3)
  expect times[..4].map(time => (time - times[0]) / 115ms) == [0, 3, 5, 18]
  expect tab.count(css(".is-sounding")) == 0
}

test "the draft's cursor waits for the speakers, and marks nothing of the puzzle behind"
    with Speaker = SilentSpeaker { delay: 230ms } {
  tab = open_tab("/?puzzle=2")
  open_editor(tab)
  tab.click("32 pulses")
  tab.click("Play the draft")
  wait(250ms)
  expect tab.count(css(".is-sounding")) == 0
  wait(120ms + 115ms * 28)
  expect tab.texts(css(".is-sounding span")).join("").ends_with("29")
  expect tab.count(css(".cursor, .playhead, .is-struck")) == 0

  // A note that's placed while it plays is heard when its turn comes, in the shorter loop.
  tab.click(note_at(5, 1))
  tab.click("18 pulses")
  wait(115ms * 18)
  expect bars_played() == [1, 1]
}

fn tab_with_draft(notes: Str) -> BrowserTab {
  tab = open_tab("/")
  open_editor(tab)
  write_tune(tab, notes)
  tab
}

fn ring_sizes(tab: BrowserTab) -> (Int, Int) {
  (tab.count(css(".fragment.outer")), tab.count(css(".fragment.inner")))
}

test "a hidden tune opens unsolved with its title and par, and the hints lead to it" {
  set_time_limit(2m)
  tab = tab_with_draft(lamb)
  par = each(1..=4)
  hide_as(tab, awkward_title, par)
  expect heading(tab) == awkward_title and tune_to_find(tab) == lamb and ring_sizes(tab) == (4, 4)
  expect moves_line(tab) == "0 moves · par {par}" and not tab.is_visible("There it is.")
  expect tab.is_visible("Stop the tune") and tab.count(css("dialog, .notice")) == 0
  for _ in 0..par { follow_hint(tab) }
  expect prompt(tab) == "There it is. Found in {par.with_noun("move", "moves")}, with help."

  // The draft is still there, and typing its title made no move on the puzzle that was open.
  open_editor(tab)
  expect drafted(tab) == lamb
    and tab.value("Title") == awkward_title
    and choices(tab) == ["24", "{par}"]
  expect tab.stored(:local, "third-melody.bookmarks") is none
}

test "a friend gets the puzzle as it was hidden, and it's listed there only while it's played" {
  set_time_limit(2m)
  maker = tab_with_draft(lamb)
  hide_as(maker, awkward_title, 4)
  start = rings_shown(maker)
  maker.click("Turn the inner ring clockwise")
  maker.click("Copy link")
  expect rings_shown(maker) != start and (maker.copied() else "").ends_with(maker.address())

  friend = open_tab(maker.address(), browser: "friend")
  expect heading(friend) == awkward_title
    and tune_to_find(friend) == lamb
    and rings_shown(friend) == start
  expect moves_line(friend) == "0 moves · par 4" and peek_at_handmade(friend).is_empty()
  friend.click("Turn the inner ring clockwise")
  friend.reload()
  expect moves_line(friend) == "1 move · par 4"
  for tab in [maker, friend] {
    expect peek_at_handmade(tab) == ["{awkward_title} par 4 unfinished"]
    tab.click("Start over")
  }

  expect peek_at_handmade(friend).is_empty()
    and peek_at_handmade(maker) == ["{awkward_title} par 4 yours"]
}

test "a shortened loop is hidden without the notes past its end, and a blank title is Untitled" {
  tab = tab_with_draft(lamb)
  tab.click("18 pulses")
  hide_as(tab, each("", " \u{3000}"), 2)
  expect heading(tab) == "Untitled" and ring_sizes(tab) == (3, 3)
  expect tune_to_find(tab) == "5..4..3..4..5..5.." and tab.has_text(css(".tally"), "of 6 notes")
  expect moves_line(tab) == "0 moves · par 2"
}

test "a tune that can't be hidden is refused with its own reason, and nothing changes" {
  (notes, reason) = each(
    (".".repeat(24), "has no notes"),
    ("5.4.3.4.5.5.5...........", "all the outer player’s"),
    (".5.4.3.4.5.5.5..........", "all the inner player’s"),
    ("3".repeat(23) + ".", "Every arrangement would produce"),
  )

  tab = tab_with_draft(notes)
  saved = all_that_is_saved(tab)
  tab.click("Hide it")
  expect tab.has_text(role(:alert), reason) and drafted(tab) == notes
  expect all_that_is_saved(tab) == saved and tab.address() == "/?puzzle=1"
  tab.click(note_at(0, 1))
  expect tab.count(css(".refusal")) == 0
}

test "a tune that can't be as hard as was asked opens easier, and says so" {
  set_time_limit(2m)
  tab = tab_with_draft(each("3..4" + ".".repeat(26), "34".repeat(12)))
  hide_as(tab, "", 5)
  expect moves_line(tab) == "0 moves · par 2" and not tab.is_visible("There it is.")
  expect tab.has_text(css(".notice"), "couldn’t make this one as hard as par 5")
  for _ in 0..2 { follow_hint(tab) }
  tab.click("Next puzzle")
  expect tab.count(css(".notice")) == 0
}

test "two puzzles with one tune and title each have their own tile and star" {
  set_time_limit(2m)
  tab = tab_with_draft(lamb)
  hide_as(tab, "A", 1)
  first = tab.address()
  open_editor(tab)
  hide_as(tab, "A", 2)
  tab.visit(first)
  win_handmade(tab)
  tab.click("Puzzles")
  expect tab.is_visible("0 of 12 found") and tab.is_visible("Little Lamb")
  expect tab.is_visible("A, par 2, yours") and tab.is_visible("A, par 1, found with a star")
  tab.click("Close")
  tab.click("Next puzzle")
  expect heading(tab) == "No. 1 Little Lamb"
  tab.visit(first)
  expect peek_at_handmade(tab) == ["A par 2 yours", "★ A par 1"]
}

test "a tune can be written and hidden when the browser has no room to save it" {
  tab = open_tab("/")
  tab.set_storage_full(true)
  open_editor(tab)
  write_tune(tab, lamb)
  hide_as(tab, "A", 2)
  expect heading(tab) == "A" and tune_to_find(tab) == lamb
}

test "the focus comes back from the editor, and the keys work again" {
  tab = tab_with_draft(lamb)
  tab.press_in(each("Hide it", "Close"), "enter")
  expect tab.is_focused("Puzzles")
  tab.press("s")
  expect moves_line(tab).starts_with("1 move ")
}
