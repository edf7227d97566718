import test_tabs { css, open_tab, wait }
import ./helpers {
  composed_tiles, follow_hint, heading, low_notes, make_move, moves_line, notes_of, open_with_saved,
  peek_at_handmade, solve_first_puzzle, win_handmade, wins_of,
}
import ./listening { SilentSpeaker, bars_played, tone_count }
import ./samples { lamb_recipe, link_to }
import ./speaker { Speaker }

with test_tabs, Speaker = SilentSpeaker {}

test "the next puzzle starts afresh, and plays its tune" {
  tab = open_tab("/")
  expect not tab.is_visible("Next puzzle")
  solve_first_puzzle(tab)
  tab.press_in("Outer fragment 4", "enter")
  wait(2500ms)
  before = tone_count()
  tab.click("Next puzzle")
  wait(1s)
  expect bars_played(from: before) == [3, 4, 5, 4, 3]
  expect heading(tab) == "No. 2 Skipping Stones" and tab.address() == "/?puzzle=2"
  expect moves_line(tab) == "0 moves · par 1" and tab.count(css(".fragment")) == 6
  expect tab.is_disabled("Undo") and tab.is_disabled("Reverse")
}

test "a win is remembered, and a worse one doesn't take its star away" {
  tab = open_tab("/")
  for label in ["Turn the outer ring clockwise", "Turn the inner ring clockwise"] {
    tab.click(label)
  }

  solve_first_puzzle(tab)
  tab.click("Puzzles")
  expect tab.is_visible("1 of 12 found")
  tab.click("Little Lamb, found")
  solve_first_puzzle(tab)
  for label in ["Turn the outer ring clockwise", "Turn the inner ring clockwise"] {
    tab.click(label)
  }

  expect tab.is_visible("There it is.")
  tab.visit("/")
  expect heading(tab) == "No. 2 Skipping Stones"
  tab.click("Puzzles")
  expect tab.is_visible("Little Lamb, found with a star") and tab.count(css(".is-found")) == 1
}

test "a composed puzzle's address gives someone else the same puzzle" {
  tab = open_tab("/")
  tab.click("Puzzles")
  tab.click("Compose a new one")
  friend = open_tab(tab.address(), browser: "friend")
  expect friend.has_text(css(".intro"), "The page composed this one.")
  expect heading(friend) == heading(tab) and friend.texts(css(".note")) == tab.texts(css(".note"))
}

test "composing again gives another puzzle" {
  tab = open_tab("/")
  var addresses = Set<Text>()
  for _ in 0..3 {
    tab.click("Puzzles")
    tab.click("Compose a new one")
    addresses.add(tab.address())
  }

  expect addresses.size == 3
}

test "an address that was shared opens the puzzle that it always has" {
  tab = open_tab("/?puzzle=500")
  expect heading(tab) == "No. 500 Swallows on the Hill"
  expect tab.texts(css(".roll text")).join("") == "123245312323"
  expect low_notes(tab) == "122451323233" and notes_of(tab, "Outer fragment 1") == "1 2 12 9"
}

test "someone who has finished the songbook comes back to a composed puzzle, with its address" {
  tab = open_with_saved("/", [("progress", wins_of(List.filled_by(12, index => index + 1)))])
  expect heading(tab).starts_with("No. 13 ") and tab.address() == "/?puzzle=13"
}

test "damaged storage gives the first puzzle" {
  tab = open_with_saved("/", [("progress", "[nonsense")])
  expect heading(tab) == "No. 1 Little Lamb"
}

test "no song opens solved" {
  tab = open_tab("/?puzzle={each(1..=12)}")
  expect tab.is_visible(css(".prompt")) and not tab.is_visible("There it is.")
}

test "a hint, and having had help, stay with the puzzle that they were for" {
  tab = open_tab("/?puzzle=3")
  tab.click("Hint")
  tab.click("Puzzles")
  tab.click("Little Lamb")
  expect tab.count(css(".is-hinted")) == 0
  solve_first_puzzle(tab)
  expect tab.has_text(css(".prompt"), "the fewest possible")
}

test "a composed puzzle is listed once it has been played, and opens as it was left" {
  tab = open_tab("/?puzzle=500")
  tab.click("Puzzles")
  expect not tab.is_visible("Composed puzzles")
  tab.click("Close")
  tab.click("Turn the inner ring clockwise")
  tab.visit("/?puzzle=7000")
  tab.visit("/?puzzle=13")
  while not tab.is_visible("There it is.") { follow_hint(tab) }

  tab.click("Puzzles")
  expect tab.is_visible("0 of 12 found") and tab.is_visible("Composed puzzles")
  expect composed_tiles(tab)
    == ["No. 13 Egrets by the Shore", "No. 500 Swallows on the Hill unfinished"]
  expect tab.is_visible("No. 13, Egrets by the Shore, found")

  tab.reload()
  tab.click("Puzzles")
  tab.click("No. 500, Swallows on the Hill, unfinished")
  expect heading(tab) == "No. 500 Swallows on the Hill" and moves_line(tab) == "1 move · par 3"
  tab.click("Start over")
  tab.click("Puzzles")
  expect composed_tiles(tab) == ["No. 13 Egrets by the Shore"]
}

test "puzzles that were saved already are listed once each, and numbers that have none aren't" {
  medals = `{"medals":[[99999,"perfect"],[12,"found"],[100000,"found"],[14,"found"]]}`
  bookmarks =
    `[[14,{"moves":[{"reverse":0}]}],[13,{"was_helped":true}],[4,{"was_helped":true}],[20,{}]]`
  tab = open_with_saved("/", [("progress", medals), ("bookmarks", bookmarks)])
  tab.click("Puzzles")
  expect composed_tiles(tab) == [
    "No. 13 Egrets by the Shore unfinished",
    "No. 14 Weavers after Rain",
    "★ No. 99999 Swallows by the Shore",
  ]

  expect tab.is_visible("No. 99999, Swallows by the Shore, found with a star")
  expect tab.is_visible("1 of 12 found") and tab.count(css(".is-found")) == 3
}

test "a list of 300 opens before their tunes are composed, with the button to compose above them" {
  set_time_limit(2m)
  tab = open_with_saved("/", [
    ("progress", wins_of(List.filled_by(300, index => 312 - index))),
    ("bookmarks", `[[500,{"was_helped":true}]]`),
  ])
  tab.resize(1280, 720)
  tab.click("Puzzles")
  expect tab.count(css(".composed .is-found")) == 300 and tab.count(css(".composed path")) == 0
  button = tab.bounding_box("Compose a new one")
  expect 0.0 < button.y and button.y + button.height < 720.0
  wait(300ms)
  expect tab.count(css(".composed path")) == 300
  expect tab.attribute(css(".composed li:nth-child(300) path"), "d")
    == geometry.melody_line(composer.song(312).puzzle.tune)
}

test "a puzzle that was sent is listed while it has a win, moves or a hint, with the newest first" {
  (a, b, c) = (lamb_recipe("A", 2), lamb_recipe("B", 3), lamb_recipe("C", 1))
  tab = open_tab(link_to(a))
  expect peek_at_handmade(tab).is_empty()
  make_move(tab, :reverse(0))
  tab.visit(link_to(b))
  tab.click("Hint")
  tab.visit(link_to(c))
  win_handmade(tab)
  expect peek_at_handmade(tab) == ["★ C par 1", "B par 3 unfinished", "A par 2 unfinished"]

  tab.click("Puzzles")
  tab.click("A, par 2, unfinished")
  expect tab.address() == link_to(a) and moves_line(tab) == "1 move · par 2"
  tab.click("Start over")
  expect peek_at_handmade(tab) == ["★ C par 1", "B par 3 unfinished"]
  tab.click("Undo")

  // A win doesn't move a tile, and a worse one doesn't take a star away.
  tab.visit(link_to(b))
  win_handmade(tab)
  tab.visit(link_to(c))
  follow_hint(tab)
  expect peek_at_handmade(tab) == ["A par 2 unfinished", "★ C par 1", "B par 3"]
  tab.click("Puzzles")
  expect tab.is_visible("B, par 3, found") and tab.is_visible("0 of 12 found")
  expect tab.attribute("C, par 1, found with a star", "aria-current") == "true"
  expect tab.attribute(css(".handmade li:nth-child(3) path"), "d") == geometry.melody_line(b.tune)
}

test "handmade puzzles are listed above composed ones, unless their saved codes can't be read" {
  tab = open_with_saved("/?puzzle=500", [("handmade", `{"records":{"nonsense":{"is_mine":true}}}`)])
  tab.click("Hint")
  expect peek_at_handmade(tab).is_empty()
  tab.visit(link_to(lamb_recipe("A", 2)))
  tab.click("Hint")
  tab.click("Puzzles")
  expect tab.texts(css("dialog h3")) == ["Handmade", "Composed puzzles"]
  expect (tab.stored(:local, "third-melody.handmade") else "").contains("nonsense")
}
