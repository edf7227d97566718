import test_tabs { BrowserTab, open_tab }
import ./helpers {
  heading, make_move, moves_line, notes_of, open_with_saved, saved_wins, solve_first_puzzle,
  wins_of,
}
import ./listening { SilentSpeaker }
import ./samples { route_of_puzzle }
import ./speaker { Speaker }

with test_tabs, Speaker = SilentSpeaker {}

test "a win in par is saved with a star, whether its puzzle is written or composed" {
  chosen = each(1, 12, 13, 500, 99_999)
  tab = open_tab("/?puzzle={chosen}")
  for move in route_of_puzzle(chosen) {
    expect saved_wins(tab) is none
    make_move(tab, move)
  }

  expect saved_wins(tab) == "\{\"medals\":[[{chosen},\"perfect\"]]}"
}

test "a win on a composed puzzle is still there on the next visit" {
  tab = open_with_saved("/", [("progress", wins_of(List.filled_by(12, index => index + 1)))])
  for move in route_of_puzzle(13) { make_move(tab, move) }

  tab.visit("/")
  expect heading(tab) == "No. 14 Weavers after Rain"
}

test "a win in one move over par earns no star, until it's done again in par" {
  tab = open_tab("/")
  make_move(tab, :turn(:inner, 1))
  make_move(tab, :turn(:outer, 5))
  expect saved_wins(tab) == `{"medals":[[1,"found"]]}`
  tab.click("Start over")
  solve_first_puzzle(tab)
  expect saved_wins(tab) == `{"medals":[[1,"perfect"]]}`
}

test "undoing or starting over doesn't make up for a hint" {
  tab = open_tab("/")
  make_move(tab, :reverse(0))
  tab.click("Hint")
  tab.click(each("Undo", "Start over"))
  solve_first_puzzle(tab)
  expect saved_wins(tab) == `{"medals":[[1,"found"]]}`
}

test "the next puzzle follows on past the songbook, and comes round after the last number" {
  (chosen, next) = each((12, "No. 13 Egrets by the Shore"), (99_999, "No. 1 Little Lamb"))
  tab = open_tab("/?puzzle={chosen}")
  for move in route_of_puzzle(chosen) { make_move(tab, move) }

  tab.click("Next puzzle")
  expect heading(tab) == next
}

test "a win still shows when the browser has no room to save it" {
  tab = open_tab("/")
  tab.set_storage_full(true)
  solve_first_puzzle(tab)
  expect tab.is_visible("There it is.")
}

// Leaves puzzle 4 and comes back to it, in each way that there is.
fn leave_and_return(tab: BrowserTab) {
  tiles = each("", "Westminster", "The Ferry,Westminster")
  if tiles.is_empty() { return tab.reload() }
  for title in tiles.split(',') {
    tab.click("Puzzles")
    tab.click(title)
  }
}

test "an unfinished puzzle keeps its moves, which still count" {
  tab = open_tab("/?puzzle=4")
  make_move(tab, :reverse(0))
  leave_and_return(tab)
  expect moves_line(tab) == "1 move · par 2" and notes_of(tab, "Outer fragment 1") == "5 10 10 4"
  make_move(tab, :turn(:outer, -5))
  expect saved_wins(tab) == `{"medals":[[4,"perfect"]]}`
}

test "leaving a puzzle doesn't make up for a hint" {
  tab = open_tab("/?puzzle=4")
  tab.click("Hint")
  leave_and_return(tab)
  for move in route_of_puzzle(4) { make_move(tab, move) }

  expect saved_wins(tab) == `{"medals":[[4,"found"]]}`
}

test "a puzzle that was won with a hint can be opened again, and won with a star" {
  tab = open_tab("/")
  tab.click("Hint")
  solve_first_puzzle(tab)
  tab.reload()
  solve_first_puzzle(tab)
  expect saved_wins(tab) == `{"medals":[[1,"perfect"]]}`
}

test "saved moves are taken up only if they can be played, and leave the puzzle unsolved" {
  (moves, count) = each(
    (`{"turn":["inner",1]},{"reverse":7},{"trade":[0,4]}`, "3 moves"),
    (`{"turn":["inner",-4]}`, "0 moves"),
    (`{"turn":["inner",9223372036854775807]}`, "0 moves"),
    (`{"reverse":8}`, "0 moves"),
    (`{"reverse":-1}`, "0 moves"),
    (`{"trade":[0,1]}`, "0 moves"),
    ("nonsense", "0 moves"),
  )

  tab = open_with_saved("/", [("bookmarks", "[[1,\{\"moves\":[{moves}]}]]")])
  expect moves_line(tab) == "{count} · par 1" and not tab.is_visible("There it is.")
}
