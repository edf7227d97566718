import test_tabs { css, open_tab, wait }
import ./helpers {
  dots, heading, hide_as, low_notes, moves_line, note_at, notes_of, open_editor, prompt,
  rings_shown, solve_first_puzzle, tune_to_find,
}
import ./listening { SilentSpeaker }
import ./samples { lamb, lamb_recipe, link_to }

with test_tabs, Speaker = SilentSpeaker {}

test "the first puzzle shows its tune, both rings and the low notes that they make" {
  tab = open_tab("/")
  expect tab.texts(css(".roll text")).join("") == "5434555"
  expect tab.texts(css(".fragment.outer .low")).join("") == "5355"
  expect tab.texts(css(".fragment.inner .low")).join("") == "445"

  // The inner player is eight pulses late, so their 4, 4 and 5 fall on pulses 11, 17 and 23.
  expect dots(tab, ".heard") == "5345455"
  expect dots(tab, ".heard", only: ".inner") == "445" and tab.count(css(".stem.inner")) == 3
  expect dots(tab, ".heard", only: ".in-place") == "5355"
  expect dots(tab, ".missing") == "445"
  expect tab.texts(css(".roll .in-place")).join("") == "5355"
  expect tab.is_visible("4 of 7 notes in place")
}

test "a screen reader is given the tune with its rests" {
  tab = open_tab("/?puzzle=2")
  expect tab.name_of(css(".roll")).replace("rest", ".").replace(", ", "")
    == "Bars 3.45..4.32..1.23.."
}

test "playing by ear is remembered, and hides the written notes until the tune is found" {
  tab = open_tab("/")
  tab.click("By ear")
  tab.reload()
  expect tab.count(css("#wheel text, .roll, .note.low")) == 0 and tab.count(css(".note")) == 24
  expect notes_of(tab, "Outer fragment 1") == "" and not tab.has_text(css("main"), "in place")
  tab.click("Turn the inner ring clockwise")
  expect tab.count(css("#wheel text, .roll, .note.low")) == 0
  tab.click("Undo")
  solve_first_puzzle(tab)
  expect low_notes(tab) == "5434555" and tab.texts(css(".roll text")).join("") == "5434555"
}

test "nothing that's done at random breaks the page" {
  set_time_limit(5m)
  tab = open_tab("/?puzzle={each(1, 9)}")
  tab.set_frame_rate(10)
  tab.run_random_steps(60)
}

test "nothing that's done at random breaks the editor, or a handmade puzzle" {
  set_time_limit(5m)
  tab = open_tab(link_to(lamb_recipe("A", 3)))
  tab.set_frame_rate(10)
  if each(true, false) { open_editor(tab) }
  tab.run_random_steps(40)
}

test "written notes are placed by their pulse and their bar" {
  tab = open_tab("/?puzzle=2")

  // The tune's only 1 is on pulse 12 of 18, which is at 240 degrees, on the lowest line.
  expect tab.attribute(css(".roll g", text: "1"), "transform") == "translate(277.4 72)"
  expect tab.attribute(css(".third-voice .heard:nth-child(7)"), "transform")
    == "translate(-76.2 44.0)"
  expect tab.attribute(css(".stem.outer:nth-child(7)"), "transform") == "rotate(240)"
  expect (tab.attribute(css(".line"), "d") else "").contains("L -76.2 44.0 L")

  // The reversed fragment has put the 4 of pulse 6 on pulse 10.
  expect tab.attribute(css(".third-voice .missing"), "transform") == "translate(120.4 69.5)"
  expect tab.attribute(css(".heard:not(.in-place)"), "transform") == "translate(-47.5 130.6)"
}

test "the written tune lights the right notes when it starts partway round the loop" {
  tab = open_tab("/")
  for _ in 0..2 { tab.click("Turn the outer ring clockwise") }
  expect tab.texts(css(".roll .in-place")).join("") == "5355"
  expect tab.texts(css(".roll .missing")).join("") == "445"
}

test "the playhead points at the pulse that's sounding, and the cursor follows the tune" {
  tab = open_tab("/")
  tab.click("Slow")
  tab.click("Play the rings")
  wait(200ms + 380ms * 6)
  expect (tab.attribute(css(".playhead"), "style") else "").contains(" 90deg")
  tab.click("Hear the tune")
  wait(200ms + 380ms * 23)
  expect tab.attribute(css(".cursor"), "x") == "376" and tab.count(css(".playhead")) == 0
}

test "the README's first puzzle is won as it says" {
  tab = open_tab("/")
  tab.click("Hear the tune")
  wait(7s)
  expect tab.is_visible("Pause the rings") and tab.is_visible("4 of 7 notes in place")
  for _ in 0..4 { tab.press("a") }
  expect prompt(tab) == "There it is. Found in 1 move, the fewest possible."
  tab.click("Next puzzle")
  expect heading(tab) == "No. 2 Skipping Stones"
}

test "the README's own puzzle is made and sent as it says" {
  set_time_limit(2m)
  tab = open_tab("/")
  open_editor(tab)
  for (pulse, bar) in [(1, 5), (4, 4), (7, 3), (10, 4), (13, 5), (16, 5), (19, 5)] {
    tab.click(note_at(pulse - 1, bar))
  }

  hide_as(tab, "Lamb", 2)
  tab.click("Copy link")
  expect (tab.copied() else "").ends_with(tab.address())
  friend = open_tab(tab.address(), browser: "private")
  for opener in [tab, friend] {
    expect heading(opener) == "Lamb" and tune_to_find(opener) == lamb
    expect moves_line(opener) == "0 moves · par 2"
  }

  expect rings_shown(friend) == rings_shown(tab)
}
