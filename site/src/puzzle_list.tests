import test_tabs { css, open_tab, wait }
import ./composer
import ./geometry
import ./helpers {
  composed_tiles, follow_hint, heading, make_move, moves_line, open_with_saved, peek_at_handmade,
  win_handmade, wins_of,
}
import ./listening { SilentSpeaker }
import ./samples { lamb_recipe, link_to }
import ./speaker { Speaker }

with test_tabs, Speaker = SilentSpeaker {}

test "composing again gives another puzzle" {
  tab = open_tab("/")
  var addresses = Set<Text>()
  for _ in 0..3 {
    tab.click("Puzzles")
    tab.click("Compose a new one")
    addresses.add(tab.address())
  }

  expect addresses.size == 3
}

test "a composed puzzle is listed once it has been played, and opens as it was left" {
  tab = open_tab("/?puzzle=500")
  tab.click("Puzzles")
  expect not tab.is_visible("Composed puzzles")
  tab.click("Close")
  tab.click("Turn the inner ring clockwise")
  tab.visit("/?puzzle=7000")
  tab.visit("/?puzzle=13")
  while not tab.is_visible("There it is.") { follow_hint(tab) }

  tab.click("Puzzles")
  expect tab.is_visible("0 of 12 found") and tab.is_visible("Composed puzzles")
  expect composed_tiles(tab)
    == ["No. 13 Egrets by the Shore", "No. 500 Swallows on the Hill unfinished"]
  expect tab.is_visible("No. 13, Egrets by the Shore, found")

  tab.reload()
  tab.click("Puzzles")
  tab.click("No. 500, Swallows on the Hill, unfinished")
  expect heading(tab) == "No. 500 Swallows on the Hill" and moves_line(tab) == "1 move · par 3"
  tab.click("Start over")
  tab.click("Puzzles")
  expect composed_tiles(tab) == ["No. 13 Egrets by the Shore"]
}

test "puzzles that were saved already are listed once each, and numbers that have none aren't" {
  medals = `{"medals":[[99999,"perfect"],[12,"found"],[100000,"found"],[14,"found"]]}`
  bookmarks =
    `[[14,{"moves":[{"reverse":0}]}],[13,{"was_helped":true}],[4,{"was_helped":true}],[20,{}]]`
  tab = open_with_saved("/", [("progress", medals), ("bookmarks", bookmarks)])
  tab.click("Puzzles")
  expect composed_tiles(tab) == [
    "No. 13 Egrets by the Shore unfinished",
    "No. 14 Weavers after Rain",
    "★ No. 99999 Swallows by the Shore",
  ]

  expect tab.is_visible("No. 99999, Swallows by the Shore, found with a star")
  expect tab.is_visible("1 of 12 found") and tab.count(css(".is-found")) == 3
}

test "a list of 300 opens before their tunes are composed, with the button to compose above them" {
  set_time_limit(2m)
  tab = open_with_saved("/", [
    ("progress", wins_of(List.filled_by(300, index => 312 - index))),
    ("bookmarks", `[[500,{"was_helped":true}]]`),
  ])
  tab.resize(1280, 720)
  tab.click("Puzzles")
  expect tab.count(css(".composed .is-found")) == 300 and tab.count(css(".composed path")) == 0
  button = tab.bounding_box("Compose a new one")
  expect 0.0 < button.y and button.y + button.height < 720.0
  wait(300ms)
  expect tab.count(css(".composed path")) == 300
  expect tab.attribute(css(".composed li:nth-child(300) path"), "d")
    == geometry.melody_line(composer.song(312).puzzle.tune)
}

test "a puzzle that was sent is listed while it has a win, moves or a hint, with the newest first" {
  (a, b, c) = (lamb_recipe("A", 2), lamb_recipe("B", 3), lamb_recipe("C", 1))
  tab = open_tab(link_to(a))
  expect peek_at_handmade(tab).is_empty()
  make_move(tab, :reverse(0))
  tab.visit(link_to(b))
  tab.click("Hint")
  tab.visit(link_to(c))
  win_handmade(tab)
  expect peek_at_handmade(tab) == ["★ C par 1", "B par 3 unfinished", "A par 2 unfinished"]

  tab.click("Puzzles")
  tab.click("A, par 2, unfinished")
  expect tab.address() == link_to(a) and moves_line(tab) == "1 move · par 2"
  tab.click("Start over")
  expect peek_at_handmade(tab) == ["★ C par 1", "B par 3 unfinished"]
  tab.click("Undo")

  // A win doesn't move a tile, and a worse one doesn't take a star away.
  tab.visit(link_to(b))
  win_handmade(tab)
  tab.visit(link_to(c))
  follow_hint(tab)
  expect peek_at_handmade(tab) == ["A par 2 unfinished", "★ C par 1", "B par 3"]
  tab.click("Puzzles")
  expect tab.is_visible("B, par 3, found") and tab.is_visible("0 of 12 found")
  expect tab.attribute("C, par 1, found with a star", "aria-current") == "true"
  expect tab.attribute(css(".handmade li:nth-child(3) path"), "d") == geometry.melody_line(b.tune)
}

test "handmade puzzles are listed above composed ones, unless their saved codes can't be read" {
  tab = open_with_saved("/?puzzle=500", [("handmade", `{"records":{"nonsense":{"is_mine":true}}}`)])
  tab.click("Hint")
  expect peek_at_handmade(tab).is_empty()
  tab.visit(link_to(lamb_recipe("A", 2)))
  tab.click("Hint")
  tab.click("Puzzles")
  expect tab.texts(css("dialog h3")) == ["Handmade", "Composed puzzles"]
  expect (tab.stored(:local, "third-melody.handmade") else "").contains("nonsense")
}
