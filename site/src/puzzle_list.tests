import test_tabs { BrowserTab, css, open_tab, wait }
import ./helpers {
  composed_tiles, drafted, follow_hint, handmade_tiles, heading, hide_lambs, low_notes, make_move,
  moves_line, news, notes_of, open_editor, open_for, open_with_saved, peek_at_handmade, rings_shown,
  solve_first_puzzle, undo_button, win_handmade, wins_of,
}
import ./listening { SilentSpeaker, bars_played, tone_count }
import ./samples { lamb, lamb_recipe, link_to }
import ./speaker { Speaker }

with test_tabs, Speaker = SilentSpeaker {}

test "the next puzzle starts afresh, and plays its tune" {
  tab = open_tab("/")
  expect not tab.is_visible("Next puzzle")
  solve_first_puzzle(tab)
  tab.press_in("Outer fragment 4", "enter")
  wait(2500ms)
  before = tone_count()
  tab.click("Next puzzle")
  wait(1s)
  expect bars_played(from: before) == [3, 4, 5, 4, 3]
  expect heading(tab) == "No. 2 Skipping Stones" and tab.address() == "/?puzzle=2"
  expect moves_line(tab) == "0 moves · par 1" and tab.count(css(".fragment")) == 6
  expect tab.is_disabled("Undo") and tab.is_disabled("Reverse")
}

test "a win is remembered, and a worse one doesn't take its star away" {
  tab = open_tab("/")
  for label in ["Turn the outer ring clockwise", "Turn the inner ring clockwise"] {
    tab.click(label)
  }

  solve_first_puzzle(tab)
  tab.click("Puzzles")
  expect tab.is_visible("1 of 12 found")
  tab.click("Little Lamb, found")
  solve_first_puzzle(tab)
  for label in ["Turn the outer ring clockwise", "Turn the inner ring clockwise"] {
    tab.click(label)
  }

  expect tab.is_visible("There it is.")
  tab.visit("/")
  expect heading(tab) == "No. 2 Skipping Stones"
  tab.click("Puzzles")
  expect tab.is_visible("Little Lamb, found with a star") and tab.count(css(".is-found")) == 1
}

test "a composed puzzle's address gives someone else the same puzzle" {
  tab = open_tab("/")
  tab.click("Puzzles")
  tab.click("Compose a new one")
  friend = open_tab(tab.address(), browser: "friend")
  expect friend.has_text(css(".intro"), "The page composed this one.")
  expect heading(friend) == heading(tab) and friend.texts(css(".note")) == tab.texts(css(".note"))
}

test "composing again gives another puzzle" {
  tab = open_tab("/")
  var addresses = Set<Text>()
  for _ in 0..3 {
    tab.click("Puzzles")
    tab.click("Compose a new one")
    addresses.add(tab.address())
  }

  expect addresses.size == 3
}

test "a number that's drawn gives way to the next one that isn't listed" {
  expect progress.first_unlisted(13, [14]) == 13
  expect progress.first_unlisted(13, [13, 14, 16]) == 15
  expect progress.first_unlisted(99_998, [99_998, 99_999]) == 99_998
}

test "an address that was shared opens the puzzle that it always has" {
  tab = open_tab("/?puzzle=500")
  expect heading(tab) == "No. 500 Swallows on the Hill"
  expect tab.texts(css(".roll text")).join("") == "123245312323"
  expect low_notes(tab) == "122451323233" and notes_of(tab, "Outer fragment 1") == "1 2 12 9"
}

test "someone who has finished the songbook comes back to a composed puzzle, with its address" {
  tab = open_with_saved("/", [("progress", wins_of(List.filled_by(12, index => index + 1)))])
  expect heading(tab).starts_with("No. 13 ") and tab.address() == "/?puzzle=13"
}

test "damaged storage gives the first puzzle" {
  tab = open_with_saved("/", [("progress", "[nonsense")])
  expect heading(tab) == "No. 1 Little Lamb"
}

test "no song opens solved" {
  tab = open_tab("/?puzzle={each(1..=12)}")
  expect tab.is_visible(css(".prompt")) and not tab.is_visible("There it is.")
}

test "a hint, and having had help, stay with the puzzle that they were for" {
  tab = open_tab("/?puzzle=3")
  tab.click("Hint")
  tab.click("Puzzles")
  tab.click("Little Lamb")
  expect tab.count(css(".is-hinted")) == 0
  solve_first_puzzle(tab)
  expect tab.has_text(css(".prompt"), "the fewest possible")
}

test "a puzzle that's chosen during another's tune plays its own from the top" {
  tab = open_tab("/")
  tab.click("Hear the tune")
  wait(1s)
  tab.click("Puzzles")
  before = tone_count()
  tab.click("Westminster")
  wait(1200ms)
  expect bars_played(from: before) == [5, 3, 4, 1]
}

test "someone who has paused isn't startled by the next puzzle" {
  tab = open_tab("/")
  for _ in 0..2 { tab.press("p") }
  before = tone_count()
  solve_first_puzzle(tab)
  tab.click("Next puzzle")
  wait(1s)
  expect tone_count() == before
}

test "a composed puzzle is listed once it has been played, and opens as it was left" {
  tab = open_tab("/?puzzle=500")
  tab.click("Puzzles")
  expect not tab.is_visible("Composed puzzles")
  tab.click("Close")
  tab.click("Turn the inner ring clockwise")
  tab.visit("/?puzzle=7000")
  tab.visit("/?puzzle=13")
  while not tab.is_visible("There it is.") { follow_hint(tab) }

  tab.click("Puzzles")
  expect tab.is_visible("0 of 12 found") and tab.is_visible("Composed puzzles")
  expect composed_tiles(tab)
    == ["No. 13 Egrets by the Shore", "No. 500 Swallows on the Hill unfinished"]
  expect tab.is_visible("No. 13, Egrets by the Shore, found")

  tab.reload()
  tab.click("Puzzles")
  tab.click("No. 500, Swallows on the Hill, unfinished")
  expect heading(tab) == "No. 500 Swallows on the Hill" and moves_line(tab) == "1 move · par 3"
  tab.click("Start over")
  tab.click("Puzzles")
  expect composed_tiles(tab) == ["No. 13 Egrets by the Shore"]
}

test "puzzles that were saved already are listed once each, and numbers that have none aren't" {
  medals = `{"medals":[[99999,"perfect"],[12,"found"],[100000,"found"],[14,"found"]]}`
  bookmarks =
    `[[14,{"moves":[{"reverse":0}]}],[13,{"was_helped":true}],[4,{"was_helped":true}],[20,{}]]`
  tab = open_with_saved("/", [("progress", medals), ("bookmarks", bookmarks)])
  tab.click("Puzzles")
  expect composed_tiles(tab) == [
    "No. 13 Egrets by the Shore unfinished",
    "No. 14 Weavers after Rain",
    "★ No. 99999 Swallows by the Shore",
  ]

  expect tab.is_visible("No. 99999, Swallows by the Shore, found with a star")
  expect tab.is_visible("1 of 12 found") and tab.count(css(".is-found")) == 3
}

test "a list of 300 opens before their tunes are composed, with the button to compose above them" {
  set_time_limit(2m)
  tab = open_with_saved("/", [
    ("progress", wins_of(List.filled_by(300, index => 312 - index))),
    ("bookmarks", `[[500,{"was_helped":true}]]`),
  ])
  tab.resize(1280, 720)
  tab.click("Puzzles")
  expect tab.count(css(".composed .is-found")) == 300 and tab.count(css(".composed path")) == 0
  button = tab.bounding_box("Compose a new one")
  expect 0.0 < button.y and button.y + button.height < 720.0
  wait(300ms)
  expect tab.count(css(".composed path")) == 300
  expect tab.attribute(css(".composed li:nth-child(300) path"), "d")
    == geometry.melody_line(composer.song(312).puzzle.tune)
}

test "a puzzle that was sent is listed while it has a win, moves or a hint, with the newest first" {
  (a, b, c) = (lamb_recipe("A", 2), lamb_recipe("B", 3), lamb_recipe("C", 1))
  tab = open_tab(link_to(a))
  expect peek_at_handmade(tab).is_empty()
  make_move(tab, :reverse(0))
  tab.visit(link_to(b))
  tab.click("Hint")
  tab.visit(link_to(c))
  win_handmade(tab)
  expect peek_at_handmade(tab) == ["★ C par 1", "B par 3 unfinished", "A par 2 unfinished"]

  tab.click("Puzzles")
  tab.click("A, par 2, unfinished")
  expect tab.address() == link_to(a) and moves_line(tab) == "1 move · par 2"
  tab.click("Start over")
  expect peek_at_handmade(tab) == ["★ C par 1", "B par 3 unfinished"]
  tab.click("Undo")

  // A win doesn't move a tile, and a worse one doesn't take a star away.
  tab.visit(link_to(b))
  win_handmade(tab)
  tab.visit(link_to(c))
  follow_hint(tab)
  expect peek_at_handmade(tab) == ["A par 2 unfinished", "★ C par 1", "B par 3"]
  tab.click("Puzzles")
  expect tab.is_visible("B, par 3, found") and tab.is_visible("0 of 12 found")
  expect tab.attribute("C, par 1, found with a star", "aria-current") == "true"
  expect tab.attribute(css(".handmade li:nth-child(3) path"), "d") == geometry.melody_line(b.tune)
}

test "handmade puzzles are listed above composed ones, unless their saved codes can't be read" {
  tab = open_with_saved("/?puzzle=500", [("handmade", `{"records":{"nonsense":{"is_mine":true}}}`)])
  tab.click("Hint")
  expect peek_at_handmade(tab).is_empty()
  tab.visit(link_to(lamb_recipe("A", 2)))
  tab.click("Hint")
  tab.click("Puzzles")
  expect tab.texts(css("dialog h3")) == ["Handmade", "Composed puzzles"]
  expect (tab.stored(:local, "third-melody.handmade") else "").contains("nonsense")
}

test "one press removes a tile for good, and the list and the puzzle stay open" {
  tab = open_tab("/")
  links = hide_lambs(tab, [("A", 1), ("B", 2), ("C", 3)])
  tab.click("Puzzles")
  expect handmade_tiles(tab) == ["C par 3 yours", "B par 2 yours", "A par 1 yours"]
  expect news(tab) == "" and not tab.is_visible(undo_button())
  tab.click("Remove B, par 2")
  expect handmade_tiles(tab) == ["C par 3 yours", "A par 1 yours"]
  expect news(tab) == "B, par 2, was removed." and tab.is_visible(undo_button())
  tab.press("escape")
  expect tab.is_focused("Puzzles")
  expect heading(tab) == "C" and moves_line(tab) == "0 moves · par 3" and tab.address() == links[2]

  if each(true, false) { tab.reload() }
  tab.click("Puzzles")
  expect handmade_tiles(tab) == ["C par 3 yours", "A par 1 yours"]
  expect news(tab) == "" and not tab.is_visible(undo_button())
}

test "Undo puts the tiles back in their places, the last that was removed first" {
  tab = open_tab("/")
  links = hide_lambs(tab, [("A", 1), ("B", 2), ("C", 3)])
  tab.click("Puzzles")
  for label in ["Remove B, par 2", "Remove C, par 3"] { tab.click(label) }
  expect tab.attribute(undo_button(), "aria-description") == "Puts back C, par 3"
  tab.click(undo_button())
  expect handmade_tiles(tab) == ["C par 3 yours", "A par 1 yours"]
  expect news(tab) == "C, par 3, is back. B, par 2, was removed."
  tab.click(undo_button())
  expect handmade_tiles(tab) == ["C par 3 yours", "B par 2 yours", "A par 1 yours"]
  expect news(tab) == "B, par 2, is back." and not tab.is_visible(undo_button())

  tab.reload()
  tab.click("Puzzles")
  expect handmade_tiles(tab) == ["C par 3 yours", "B par 2 yours", "A par 1 yours"]
  tab.click("B, par 2, yours")
  expect tab.address() == links[1]
}

test "a namesake stays, and the heading goes with the last tile and comes back with it" {
  tab = open_tab("/")
  _ = hide_lambs(tab, [("A", 1), ("A", 2)])
  tab.click("Puzzles")
  tab.click("Remove A, par 2")
  expect handmade_tiles(tab) == ["A par 1 yours"]
  tab.click("Remove A, par 1")
  expect not tab.is_visible("Handmade") and tab.is_focused(undo_button())
  tab.click(undo_button())
  expect tab.is_visible("Handmade") and handmade_tiles(tab) == ["A par 1 yours"]
}

test "among tiles that look the same, each Remove is described by its place, and takes its own" {
  tab = open_tab("/")
  links = hide_lambs(tab, [("A", 4), ("A", 4), ("A", 4)])
  tab.click("Puzzles")
  second = css(".handmade li:nth-child(2) .remove")
  expect tab.attribute(second, "aria-description") == "Tile 2 of 3"
  tab.click(second)
  expect tab.attribute(second, "aria-description") == "Tile 2 of 2"
  expect tab.attribute(css(".handmade li:nth-child(1) .tile"), "aria-current") == "true"
  tab.click(css(".handmade li:nth-child(2) .tile"))
  expect tab.address() == links[0]
}

test "a removed puzzle stays open, and its link works as one that was sent" {
  tab = open_tab("/")
  links = hide_lambs(tab, [("A", 4)])
  start = rings_shown(tab)
  tab.click("Puzzles")
  tab.click("Remove A, par 4")
  tab.click("Close")
  expect heading(tab) == "A" and moves_line(tab) == "0 moves · par 4"
  tab.reload()
  for opener in [tab, open_tab(links[0], browser: "friend")] {
    expect opener.address() == links[0] and rings_shown(opener) == start
    expect heading(opener) == "A" and peek_at_handmade(opener).is_empty()
    opener.click("Turn the inner ring clockwise")
    expect peek_at_handmade(opener) == ["A par 4 unfinished"]
    opener.click("Start over")
    expect peek_at_handmade(opener).is_empty()
  }
}

test "numbered puzzles and sent ones have no Remove, and a removal leaves them and the draft alone" {
  tab = open_with_saved("/", [("progress", `{"medals":[[4,"perfect"]]}`)])
  played = ["/?puzzle=500", link_to(lamb_recipe("Sent", 4))]
  for address in played {
    tab.visit(address)
    tab.click("Turn the inner ring clockwise")
  }

  _ = hide_lambs(tab, [("A", 3)])
  tab.click("Puzzles")
  expect tab.count(css(".remove")) == 1 and tab.count(css(".kept")) == 0
  tab.click("Remove A, par 3")
  expect tab.is_visible("1 of 12 found")
  expect tab.is_visible("{songs[3].title}, found with a star")
  expect handmade_tiles(tab) == ["Sent par 4 unfinished"]
  expect composed_tiles(tab) == ["No. 500 Swallows on the Hill unfinished"]
  for address in played {
    tab.visit(address)
    expect moves_line(tab).starts_with("1 move ")
  }

  open_editor(tab)
  expect drafted(tab) == lamb and tab.value("Title") == "A"
}

test "one of mine has no Remove while it's won or unfinished, and the list says why" {
  tab = open_tab("/")
  _ = hide_lambs(tab, [("A", 2)])
  play = each("move", "hint", "win")
  match play {
    "move" => make_move(tab, :reverse(0))
    "hint" => tab.click("Hint")
    else => win_handmade(tab)
  }

  tab.click("Puzzles")
  expect handmade_tiles(tab).size == 1 and tab.count(css(".remove")) == 0
  expect tab.has_text(css(".kept"), "won or unfinished has no Remove")
  if play != "move" { return }
  for label in ["Close", "Start over", "Puzzles"] { tab.click(label) }
  expect tab.is_visible("Remove A, par 2") and tab.count(css(".kept")) == 0
}

fn tab_to(tab: BrowserTab, target: Str) {
  for _ in 0..30 {
    if tab.is_focused(target) { return }
    tab.press("tab")
  }

  panic("Tab doesn't reach {target}")
}

test "on a phone, each Remove is big enough and clear of its title, and works by key and by finger" {
  set_time_limit(2m)
  tab = open_for(:finger, "/", width: 390)
  wide = "W".repeat(40)
  _ = hide_lambs(tab, [(wide, 3), ("B", 3)])
  start = rings_shown(tab)
  tab.press_in("Puzzles", "enter")
  buttons = tab.bounding_boxes(css(".remove"))
  expect buttons.size == 2 and buttons.all(box => box.width >= 24.0 and box.height >= 24.0)
  for title in tab.bounding_boxes(css(".handmade bdi")) {
    expect not buttons.any(box => box.overlaps(title))
  }

  key = each("enter", "space")
  tab_to(tab, "Remove B, par 3")
  tab.press(key)
  expect handmade_tiles(tab) == ["{wide} par 3 yours"] and tab.is_focused("Remove {wide}, par 3")
  tab.press("s")
  tab_to(tab, undo_button())
  tab.press(key)
  expect handmade_tiles(tab).size == 2 and tab.is_focused("B, par 3, yours")
  tab.press("w")

  tab.tap("Remove {wide}, par 3")
  undo = tab.bounding_box(undo_button())
  expect undo.width >= 24.0 and undo.height >= 24.0 and undo.y + undo.height < 700.0
  expect handmade_tiles(tab) == ["B par 3 yours"] and not tab.overflows_horizontally(css("dialog"))
  tab.tap(undo_button())
  expect handmade_tiles(tab) == ["B par 3 yours", "{wide} par 3 yours"]
  tab.click("Close")
  expect moves_line(tab) == "0 moves · par 3" and rings_shown(tab) == start
}

test "a held Enter removes one tile, or puts one back" {
  tab = open_tab("/")
  _ = hide_lambs(tab, [("A", 1), ("B", 1), ("C", 1)])
  tab.click("Puzzles")
  for (target, left) in [("Remove B, par 1", 2), ("Remove A, par 1", 1), (undo_button(), 2)] {
    tab.focus(target)
    tab.key_down("enter")
    for _ in 0..3 { tab.key_repeat("enter") }
    tab.key_up("enter")
    expect handmade_tiles(tab).size == left
  }
}

test "the focus goes to a neighboring tile if that has no Remove" {
  tab = open_tab(link_to(lamb_recipe("Sent", 2)))
  tab.click("Hint")
  _ = hide_lambs(tab, [("A", 1)])
  tab.click("Puzzles")
  tab.press_in("Remove A, par 1", "enter")
  expect tab.is_focused("Sent, par 2, unfinished")
}
