import test_tabs { css, open_tab, wait }
import ./helpers { low_notes, moves_line, notes_of, prompt, solve_first_puzzle }
import ./listening { SilentSpeaker }
import ./speaker { Speaker }

with test_tabs, Speaker = SilentSpeaker {}

test "turning the inner ring back brings out the tune, in one move" {
  tab = open_tab("/")
  solve_first_puzzle(tab)
  expect low_notes(tab) == "5434555"
  expect prompt(tab) == "There it is. Found in 1 move, the fewest possible."
  wait(6s)
  expect tab.is_visible("7 of 7 notes in place")
}

test "the tune counts when it starts elsewhere in the loop" {
  tab = open_tab("/")
  tab.click("Turn the inner ring clockwise")
  for _ in 0..4 { tab.click("Turn the outer ring clockwise") }
  expect not tab.is_visible("There it is.")
  tab.click("Turn the outer ring clockwise")
  expect low_notes(tab) == "5554345"
  expect prompt(tab) == "There it is. Found in 2 moves. It can be done in 1."
}

test "a fragment is reversed by a second press, or by the button" {
  tab = open_tab("/")
  expect tab.is_disabled("Reverse") and notes_of(tab, "Outer fragment 1") == "5 11 10"
  tab.click("Outer fragment 1")
  expect prompt(tab) == "Press it again to reverse it, or press an inner fragment to trade."
  tab.click("Outer fragment 1")
  expect notes_of(tab, "Outer fragment 1") == "10 11 5" and tab.is_disabled("Reverse")
  tab.click("Outer fragment 1")
  tab.click("Reverse")
  expect notes_of(tab, "Outer fragment 1") == "5 11 10" and moves_line(tab) == "2 moves · par 1"
}

test "a press on the other ring trades, and one on the same ring only changes the pick" {
  tab = open_tab("/")
  tab.click("Outer fragment 1")
  tab.click("Outer fragment 2")
  expect moves_line(tab) == "0 moves · par 1" and tab.count(css(".inner.is-offered")) == 4
  tab.click("Inner fragment 1")
  expect notes_of(tab, "Outer fragment 2") == "9 4 11"
  expect notes_of(tab, "Inner fragment 1") == "3 11 10"
  tab.click("Inner fragment 2")
  expect prompt(tab) == "Press it again to reverse it, or press an outer fragment to trade."
}

test "the keyboard picks a fragment up, puts it down and reverses it" {
  tab = open_tab("/")
  tab.press_in("Outer fragment 2", "enter")
  tab.press("escape")
  expect tab.is_disabled("Reverse")
  tab.press("space")
  tab.press("enter")
  expect notes_of(tab, "Outer fragment 2") == "10 11 3" and tab.is_focused("Outer fragment 2")
}

test "undo takes back a move or a fresh start, and drops the pick" {
  tab = open_tab("/")
  expect tab.is_disabled("Undo") and tab.is_disabled("Redo") and tab.is_disabled("Start over")
  solve_first_puzzle(tab)
  tab.click("Start over")
  expect low_notes(tab) == "5345455" and moves_line(tab) == "0 moves · par 1"
  tab.click("Outer fragment 1")
  tab.click("Undo")
  expect tab.is_visible("There it is.") and tab.is_disabled("Reverse")
  tab.click("Redo")
  expect low_notes(tab) == "5345455"
}
