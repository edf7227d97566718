import test_tabs { css, open_tab }
import ./helpers { low_notes, moves_line, prompt }
import ./listening { SilentSpeaker }
import ./speaker { Speaker }

with test_tabs, Speaker = SilentSpeaker {}

test "keys turn either ring, undo and redo" {
  tab = open_tab("/")
  for key in each("a a a a", "w w w w", "s a a a a a", "q w w w w w").words() { tab.press(key) }
  expect prompt(tab) == "There it is. Found in 1 move, the fewest possible."
  tab.press("ctrl+z")
  expect not tab.is_visible("There it is.")
  tab.press("ctrl+shift+z")

  // There's nothing to hint at, so this doesn't count as help.
  tab.press("h")
  expect prompt(tab) == "There it is. Found in 1 move, the fewest possible."
}

test "keys reverse the picked fragment, and choose what's heard" {
  tab = open_tab("/?puzzle=2")
  tab.press("r")
  expect moves_line(tab) == "0 moves · par 1"
  tab.press("t")
  expect tab.is_visible("Stop the tune")
  tab.press("p")
  tab.press("f")
  expect tab.is_visible("Pause the rings") and tab.attribute("Slow", "aria-pressed") == "true"
  tab.press_in("Outer fragment 2", "enter")
  tab.press("r")
  expect tab.is_visible("There it is.")
}

test "keys leave the rings alone while the help is open" {
  tab = open_tab("/")
  tab.click("How to play")
  expect tab.is_visible("Inner ring clockwise")
  tab.press("a")
  tab.press("escape")
  expect tab.count(css("dialog")) == 0 and low_notes(tab) == "5345455"
}
