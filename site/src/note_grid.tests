import test_tabs { css, open_tab }
import ./helpers { drafted, moves_line, note_at, open_editor, open_for }
import ./listening { SilentSpeaker, bars_played }
import ./speaker { Speaker }

with test_tabs, Speaker = SilentSpeaker {}

test "placing a note sounds it, another bar takes its place, and a second press clears it" {
  tab = open_tab("/")
  open_editor(tab)
  for (pulse, bar) in [(0, 5), (3, 1), (3, 2), (4, 4), (0, 5)] { tab.click(note_at(pulse, bar)) }

  expect drafted(tab) == "...24" + ".".repeat(19) and bars_played() == [5, 1, 2, 4]
}

test "each pulse shows whose it is" {
  tab = open_tab("/")
  open_editor(tab)
  expect tab.texts(css(".column b")).join("") == "OI".repeat(12)
  expect tab.count(css(".column.outer:nth-child(odd), .column.inner:nth-child(even)")) == 24
}

test "the keyboard writes notes, a held key acts once, and no key moves the rings" {
  tab = open_tab("/")
  open_editor(tab)
  tab.focus("Clear all notes")
  for key in "tab enter right down down space left left up".words() { tab.press(key) }
  tab.key_down("enter")
  tab.key_repeat("enter")
  tab.key_up("enter")
  expect drafted(tab) == "53" + ".".repeat(21) + "4" and bars_played() == [5, 3, 4]
  for key in "a s s w h p t ctrl+z".words() { tab.press(key) }

  // The note that had the focus is now past the end.
  tab.click("18 pulses")
  tab.press_in("Clear all notes", "tab")
  expect tab.is_focused(note_at(17, 4))
  tab.press("escape")
  expect moves_line(tab) == "0 moves · par 1" and tab.count(css("dialog, .is-hinted")) == 0
}

test "a finger can write any length of loop on a phone, and no target is under 24 px" {
  set_time_limit(120s)
  tab = open_for(:finger, "/", width: each(340, 390, 961))
  open_editor(tab)
  for length in [18, 24, 30, 32] {
    tab.tap("{length} pulses")
    tab.tap(note_at(length - 1, 1))
    expect tab.attribute(note_at(length - 1, 1), "aria-pressed") == "true"
    expect not tab.overflows_horizontally(css("dialog"))
    for box in tab.bounding_boxes(css("dialog :is(button, input)")) {
      expect box.width >= 24.0 and box.height >= 24.0
    }
  }
}
