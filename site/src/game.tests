import test_tabs { css, open_tab }
import ./helpers { make_move, moves_line, rings_shown, saved_wins, solve_first_puzzle }
import ./listening { SilentSpeaker }
import ./speaker { Speaker }

with test_tabs, Speaker = SilentSpeaker {}

test "a win in one move over par earns no star, until it's done again in par" {
  tab = open_tab("/")
  make_move(tab, :turn(:inner, 1))
  make_move(tab, :turn(:outer, 5))
  expect saved_wins(tab) == `{"medals":[[1,"found"]]}`
  tab.click("Start over")
  solve_first_puzzle(tab)
  expect saved_wins(tab) == `{"medals":[[1,"perfect"]]}`
}

test "undoing or starting over doesn't make up for a hint" {
  tab = open_tab("/")
  make_move(tab, :reverse(0))
  tab.click("Hint")
  tab.click(each("Undo", "Start over"))
  solve_first_puzzle(tab)
  expect saved_wins(tab) == `{"medals":[[1,"found"]]}`
}

test "no song opens solved" {
  tab = open_tab("/?puzzle={each(1..=12)}")
  expect tab.is_visible(css(".prompt")) and not tab.is_visible("There it is.")
}

test "a hint, and having had help, stay with the puzzle that they were for" {
  tab = open_tab("/?puzzle=3")
  tab.click("Hint")
  tab.click("Puzzles")
  tab.click("Little Lamb")
  expect tab.count(css(".is-hinted")) == 0
  solve_first_puzzle(tab)
  expect tab.has_text(css(".prompt"), "the fewest possible")
}

test "Undo takes back one step of a turn, and turning the rest back leaves no move to save" {
  tab = open_tab("/?puzzle=12")
  for _ in 0..4 { tab.press("w") }
  expect moves_line(tab) == "1 move · par 6"
  tab.click("Undo")
  expect moves_line(tab) == "1 move · par 6"
  three_steps_on = open_tab("/?puzzle=12", browser: "other")
  make_move(three_steps_on, :turn(:outer, 3))
  expect rings_shown(tab) == rings_shown(three_steps_on)

  tab.reload()
  for _ in 0..3 { tab.press("q") }
  expect moves_line(tab) == "0 moves · par 6"
  expect tab.stored(:local, "third-melody.bookmarks") == "[]"
}
