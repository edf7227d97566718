import test_tabs { css, open_tab }
import ./helpers { follow_hint, make_move, moves_line, prompt }
import ./listening { SilentSpeaker }
import ./speaker { Speaker }

with test_tabs, Speaker = SilentSpeaker {}

test "a hint to turn counts down, and a win with it earns no star" {
  tab = open_tab("/")
  tab.click("Hint")
  expect prompt(tab) == "Turn the inner ring 4 steps counterclockwise."
  for _ in 0..3 { tab.click("Turn the inner ring counterclockwise") }
  expect prompt(tab) == "Turn the inner ring 1 step counterclockwise."
  tab.click("Turn the inner ring counterclockwise")
  expect prompt(tab) == "There it is. Found in 1 move, with help." and tab.is_disabled("Hint")
  tab.click("Puzzles")
  expect tab.is_visible("Little Lamb, found")
}

test "a hint to turn changes direction once the other way round is shorter" {
  tab = open_tab("/")
  tab.click("Hint")
  for _ in 0..7 { tab.click("Turn the inner ring clockwise") }
  expect prompt(tab) == "Turn the inner ring 1 step clockwise."
}

test "wherever a hinted ring is turned to, the hint gives the short way to the answer" {
  tab = open_tab("/")
  tab.click("Hint")

  // The answer is 4 steps counterclockwise, on a ring of 12.
  turned = each(-3..=7)
  make_move(tab, :turn(:inner, turned))
  ["Turn", "the", "inner", "ring", count, _, direction] = prompt(tab).words().list() else {
    panic("the hint has gone")
  }

  steps = count.to_int() else panic("a hint counts its steps")
  expect steps <= 6
  make_move(tab, :turn(:inner, if direction == "clockwise." { steps } else { -steps }))
  expect tab.is_visible("There it is.")
}

test "a hint goes when another move makes it stale" {
  tab = open_tab("/?puzzle=3")
  tab.click("Turn the outer ring clockwise")
  tab.click("Hint")
  expect tab.count(css(".is-hinted")) == 4
  tab.click(each("Undo", "Start over", "Turn the outer ring clockwise"))
  expect tab.count(css(".is-hinted")) == 0
}

test "redo drops a hint and a pick, which were for the rings as they stood" {
  tab = open_tab("/?puzzle=3")
  tab.click("Turn the outer ring clockwise")
  tab.click("Undo")
  tab.click("Hint")
  tab.press_in("Outer fragment 1", "enter")
  expect tab.count(css(".is-hinted")) == 2 and tab.is_enabled("Reverse")
  tab.click("Redo")
  expect tab.count(css(".is-hinted")) == 0 and tab.is_disabled("Reverse")
}

test "a hint to turn one ring isn't counted down by the other" {
  tab = open_tab("/")
  tab.click("Hint")
  tab.click("Turn the outer ring counterclockwise")
  expect tab.count(css(".is-hinted")) == 0
  tab.click("Hint")
  expect prompt(tab) == "Turn the inner ring 5 steps counterclockwise."
}

test "following the hints solves a puzzle in par" {
  (number, par) = each((3, 1), (5, 2), (10, 4), (12, 6))
  tab = open_tab("/?puzzle={number}")
  for _ in 0..par { follow_hint(tab) }
  expect tab.is_visible("There it is.") and moves_line(tab).ends_with("· par {par}")
}
