// What the browser keeps of each puzzle, and how it's read back. See also two_tabs.tests.
import test_tabs { BrowserTab, css, open_tab }
import ./helpers {
  all_that_is_saved, composed_tiles, handmade_tiles, heading, make_move, moves_line, notes_of,
  open_with_saved, prompt, saved_wins, solve_first_puzzle, win_handmade, wins_of,
}
import ./listening { SilentSpeaker }
import ./samples { aiko_code, heron_code, lamb_recipe, link_to, route_of_puzzle }
import ./speaker { Speaker }

with test_tabs, Speaker = SilentSpeaker {}

test "a win in par is saved with a star, whether its puzzle is written or composed" {
  chosen = each(1, 12, 13, 500, 99_999)
  tab = open_tab("/?puzzle={chosen}")
  for move in route_of_puzzle(chosen) {
    expect saved_wins(tab) is none
    make_move(tab, move)
  }

  expect saved_wins(tab) == "\{\"medals\":[[{chosen},\"perfect\"]]}"
}

test "a win on a composed puzzle is still there on the next visit" {
  tab = open_with_saved("/", [("progress", wins_of(List.filled_by(12, index => index + 1)))])
  for move in route_of_puzzle(13) { make_move(tab, move) }

  tab.visit("/")
  expect heading(tab) == "No. 14 Weavers after Rain"
}

test "a win is remembered, and a worse one doesn't take its star away" {
  tab = open_tab("/")
  for label in ["Turn the outer ring clockwise", "Turn the inner ring clockwise"] {
    tab.click(label)
  }

  solve_first_puzzle(tab)
  tab.click("Puzzles")
  expect tab.is_visible("1 of 12 found")
  tab.click("Little Lamb, found")
  solve_first_puzzle(tab)
  for label in ["Turn the outer ring clockwise", "Turn the inner ring clockwise"] {
    tab.click(label)
  }

  expect tab.is_visible("There it is.")
  tab.visit("/")
  expect heading(tab) == "No. 2 Skipping Stones"
  tab.click("Puzzles")
  expect tab.is_visible("Little Lamb, found with a star") and tab.count(css(".is-found")) == 1
}

test "a win still shows when the browser has no room to save it" {
  tab = open_tab("/")
  tab.set_storage_full(true)
  solve_first_puzzle(tab)
  expect tab.is_visible("There it is.")
}

// Leaves puzzle 4 and comes back to it, in each way that there is.
fn leave_and_return(tab: BrowserTab) {
  tiles = each("", "Westminster", "The Ferry,Westminster")
  if tiles.is_empty() { return tab.reload() }
  for title in tiles.split(',') {
    tab.click("Puzzles")
    tab.click(title)
  }
}

test "an unfinished puzzle keeps its moves, which still count" {
  tab = open_tab("/?puzzle=4")
  make_move(tab, :reverse(0))
  leave_and_return(tab)
  expect moves_line(tab) == "1 move · par 2" and notes_of(tab, "Outer fragment 1") == "5 10 10 4"
  make_move(tab, :turn(:outer, -5))
  expect saved_wins(tab) == `{"medals":[[4,"perfect"]]}`
}

test "leaving a puzzle doesn't make up for a hint" {
  tab = open_tab("/?puzzle=4")
  tab.click("Hint")
  leave_and_return(tab)
  for move in route_of_puzzle(4) { make_move(tab, move) }

  expect saved_wins(tab) == `{"medals":[[4,"found"]]}`
}

test "a puzzle that was won with a hint can be opened again, and won with a star" {
  tab = open_tab("/")
  tab.click("Hint")
  solve_first_puzzle(tab)
  tab.reload()
  solve_first_puzzle(tab)
  expect saved_wins(tab) == `{"medals":[[1,"perfect"]]}`
}

test "each link has its own moves and hint, even with the same tune and title" {
  (first, second) = (link_to(lamb_recipe("A", 2)), link_to(lamb_recipe("A", 3)))
  tab = open_tab(first)
  tab.click("Hint")
  tab.visit(second)
  make_move(tab, :reverse(0))
  tab.visit("/?puzzle=1")
  expect moves_line(tab) == "0 moves · par 1"
  tab.visit(first)
  expect moves_line(tab) == "0 moves · par 2"
  win_handmade(tab)
  expect prompt(tab) == "There it is. Found in 2 moves, with help."
  tab.visit(second)
  expect moves_line(tab) == "1 move · par 3"
  tab.click("Start over")
  win_handmade(tab)
  expect prompt(tab) == "There it is. Found in 3 moves, the fewest possible."
}

test "what was saved before there were links is kept" {
  tab = open_with_saved("/", [
    ("progress", `{"medals":[[4,"perfect"]]}`),
    ("bookmarks", `[[500,{"moves":[{"turn":["inner",1]}],"was_helped":false}]]`),
  ])
  tab.click("Puzzles")
  expect tab.is_visible("Westminster, found with a star")
  tab.click("No. 500, Swallows on the Hill, unfinished")
  expect heading(tab) == "No. 500 Swallows on the Hill" and moves_line(tab) == "1 move · par 3"
}

test "wins, moves, links and By ear are all read back, and looking at them changes none" {
  set_time_limit(2m)
  heron =
    `{"is_mine":true,"medal":"perfect","bookmark":{"moves":[{"trade":[0,4]}],"was_helped":false}}`
  shelf = "\{\"records\":\{\"{aiko_code}\":\{},\"{heron_code}\":{heron}}}"
  saved: List<(Str, Str)> = [
    ("progress", `{"medals":[[1,"perfect"],[13,"found"]]}`),
    ("bookmarks", `[[2,{"moves":[{"reverse":0}],"was_helped":true}]]`),
    ("handmade", shelf),
    ("by-ear", "true"),
  ]

  tab = open_with_saved("/", saved)
  expect heading(tab) == "No. 2 Skipping Stones" and moves_line(tab) == "1 move · par 1"
  expect tab.count(css("#wheel text")) == 0
  tab.click("Puzzles")
  expect tab.is_visible("1 of 12 found") and tab.count(css(".remove")) == 0
  expect handmade_tiles(tab).size == 1 and composed_tiles(tab).size == 1
  expect tab.is_visible("No. 13, Egrets by the Shore, found")
  tab.click("Heron, par 1, found with a star")
  expect heading(tab) == "Heron" and moves_line(tab) == "1 move · par 1"
  expect all_that_is_saved(tab).size == saved.size
  for (name, text) in saved { expect tab.stored(:local, "third-melody.{name}") == text }

  for label in ["Puzzles", "Skipping Stones", "Start over"] { tab.click(label) }
  make_move(tab, :reverse(1))
  expect prompt(tab) == "There it is. Found in 1 move, with help."
}

test "saved moves are taken up only if they can be played, and leave the puzzle unsolved" {
  (moves, count) = each(
    (`{"turn":["inner",1]},{"reverse":7},{"trade":[0,4]}`, "3 moves"),
    (`{"turn":["inner",-4]}`, "0 moves"),
    (`{"turn":["inner",9223372036854775807]}`, "0 moves"),
    (`{"reverse":8}`, "0 moves"),
    (`{"reverse":-1}`, "0 moves"),
    (`{"trade":[0,1]}`, "0 moves"),
    ("nonsense", "0 moves"),
  )

  tab = open_with_saved("/", [("bookmarks", "[[1,\{\"moves\":[{moves}]}]]")])
  expect moves_line(tab) == "{count} · par 1" and not tab.is_visible("There it is.")
}

test "damaged storage gives the first puzzle" {
  tab = open_with_saved("/", [("progress", "[nonsense")])
  expect heading(tab) == "No. 1 Little Lamb"
}
