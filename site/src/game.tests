import test_tabs { css, open_tab }
import ./helpers { make_move, saved_wins, solve_first_puzzle }
import ./listening { SilentSpeaker }
import ./speaker { Speaker }

with test_tabs, Speaker = SilentSpeaker {}

test "a win in one move over par earns no star, until it's done again in par" {
  tab = open_tab("/")
  make_move(tab, :turn(:inner, 1))
  make_move(tab, :turn(:outer, 5))
  expect saved_wins(tab) == `{"medals":[[1,"found"]]}`
  tab.click("Start over")
  solve_first_puzzle(tab)
  expect saved_wins(tab) == `{"medals":[[1,"perfect"]]}`
}

test "undoing or starting over doesn't make up for a hint" {
  tab = open_tab("/")
  make_move(tab, :reverse(0))
  tab.click("Hint")
  tab.click(each("Undo", "Start over"))
  solve_first_puzzle(tab)
  expect saved_wins(tab) == `{"medals":[[1,"found"]]}`
}

test "no song opens solved" {
  tab = open_tab("/?puzzle={each(1..=12)}")
  expect tab.is_visible(css(".prompt")) and not tab.is_visible("There it is.")
}

test "a hint, and having had help, stay with the puzzle that they were for" {
  tab = open_tab("/?puzzle=3")
  tab.click("Hint")
  tab.click("Puzzles")
  tab.click("Little Lamb")
  expect tab.count(css(".is-hinted")) == 0
  solve_first_puzzle(tab)
  expect tab.has_text(css(".prompt"), "the fewest possible")
}
