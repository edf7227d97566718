import test_tabs { BrowserTab, css, open_tab }
import ./helpers {
  composed_tiles, drafted, handmade_tiles, heading, hide_lambs, make_move, moves_line, news,
  open_editor, open_for, open_with_saved, peek_at_handmade, rings_shown, undo_button, win_handmade,
}
import ./listening { SilentSpeaker }
import ./samples { lamb, lamb_recipe, link_to }
import ./speaker { Speaker }

with test_tabs, Speaker = SilentSpeaker {}

test "one press removes a tile for good, and the list and the puzzle stay open" {
  tab = open_tab("/")
  links = hide_lambs(tab, [("A", 1), ("B", 2), ("C", 3)])
  tab.click("Puzzles")
  expect handmade_tiles(tab) == ["C par 3 yours", "B par 2 yours", "A par 1 yours"]
  expect news(tab) == "" and not tab.is_visible(undo_button())
  tab.click("Remove B, par 2")
  expect handmade_tiles(tab) == ["C par 3 yours", "A par 1 yours"]
  expect news(tab) == "B, par 2, was removed." and tab.is_visible(undo_button())
  tab.press("escape")
  expect tab.is_focused("Puzzles")
  expect heading(tab) == "C" and moves_line(tab) == "0 moves · par 3" and tab.address() == links[2]

  if each(true, false) { tab.reload() }
  tab.click("Puzzles")
  expect handmade_tiles(tab) == ["C par 3 yours", "A par 1 yours"]
  expect news(tab) == "" and not tab.is_visible(undo_button())
}

test "Undo puts the tiles back in their places, the last that was removed first" {
  tab = open_tab("/")
  links = hide_lambs(tab, [("A", 1), ("B", 2), ("C", 3)])
  tab.click("Puzzles")
  for label in ["Remove B, par 2", "Remove C, par 3"] { tab.click(label) }
  expect tab.attribute(undo_button(), "aria-description") == "Puts back C, par 3"
  tab.click(undo_button())
  expect handmade_tiles(tab) == ["C par 3 yours", "A par 1 yours"]
  expect news(tab) == "C, par 3, is back. B, par 2, was removed."
  tab.click(undo_button())
  expect handmade_tiles(tab) == ["C par 3 yours", "B par 2 yours", "A par 1 yours"]
  expect news(tab) == "B, par 2, is back." and not tab.is_visible(undo_button())

  tab.reload()
  tab.click("Puzzles")
  expect handmade_tiles(tab) == ["C par 3 yours", "B par 2 yours", "A par 1 yours"]
  tab.click("B, par 2, yours")
  expect tab.address() == links[1]
}

test "a namesake stays, and the heading goes with the last tile and comes back with it" {
  tab = open_tab("/")
  _ = hide_lambs(tab, [("A", 1), ("A", 2)])
  tab.click("Puzzles")
  tab.click("Remove A, par 2")
  expect handmade_tiles(tab) == ["A par 1 yours"]
  tab.click("Remove A, par 1")
  expect not tab.is_visible("Handmade") and tab.is_focused(undo_button())
  tab.click(undo_button())
  expect tab.is_visible("Handmade") and handmade_tiles(tab) == ["A par 1 yours"]
}

test "among tiles that look the same, each Remove is described by its place, and takes its own" {
  tab = open_tab("/")
  links = hide_lambs(tab, [("A", 4), ("A", 4), ("A", 4)])
  tab.click("Puzzles")
  second = css(".handmade li:nth-child(2) .remove")
  expect tab.attribute(second, "aria-description") == "Tile 2 of 3"
  tab.click(second)
  expect tab.attribute(second, "aria-description") == "Tile 2 of 2"
  expect tab.attribute(css(".handmade li:nth-child(1) .tile"), "aria-current") == "true"
  tab.click(css(".handmade li:nth-child(2) .tile"))
  expect tab.address() == links[0]
}

test "a removed puzzle stays open, and its link works as one that was sent" {
  tab = open_tab("/")
  links = hide_lambs(tab, [("A", 4)])
  start = rings_shown(tab)
  tab.click("Puzzles")
  tab.click("Remove A, par 4")
  tab.click("Close")
  expect heading(tab) == "A" and moves_line(tab) == "0 moves · par 4"
  tab.reload()
  for opener in [tab, open_tab(links[0], browser: "friend")] {
    expect opener.address() == links[0] and rings_shown(opener) == start
    expect heading(opener) == "A" and peek_at_handmade(opener).is_empty()
    opener.click("Turn the inner ring clockwise")
    expect peek_at_handmade(opener) == ["A par 4 unfinished"]
    opener.click("Start over")
    expect peek_at_handmade(opener).is_empty()
  }
}

test "numbered puzzles and sent ones have no Remove, and a removal leaves them and the draft alone" {
  tab = open_with_saved("/", [("progress", `{"medals":[[4,"perfect"]]}`)])
  played = ["/?puzzle=500", link_to(lamb_recipe("Sent", 4))]
  for address in played {
    tab.visit(address)
    tab.click("Turn the inner ring clockwise")
  }

  _ = hide_lambs(tab, [("A", 3)])
  tab.click("Puzzles")
  expect tab.count(css(".remove")) == 1 and tab.count(css(".kept")) == 0
  tab.click("Remove A, par 3")
  expect tab.is_visible("1 of 12 found")
  expect tab.is_visible("Westminster, found with a star")
  expect handmade_tiles(tab) == ["Sent par 4 unfinished"]
  expect composed_tiles(tab) == ["No. 500 Swallows on the Hill unfinished"]
  for address in played {
    tab.visit(address)
    expect moves_line(tab).starts_with("1 move ")
  }

  open_editor(tab)
  expect drafted(tab) == lamb and tab.value("Title") == "A"
}

test "one of mine has no Remove while it's won or unfinished, and the list says why" {
  tab = open_tab("/")
  _ = hide_lambs(tab, [("A", 2)])
  play = each("move", "hint", "win")
  match play {
    "move" => make_move(tab, :reverse(0))
    "hint" => tab.click("Hint")
    else => win_handmade(tab)
  }

  tab.click("Puzzles")
  expect handmade_tiles(tab).size == 1 and tab.count(css(".remove")) == 0
  expect tab.has_text(css(".kept"), "won or unfinished has no Remove")
  if play != "move" { return }
  for label in ["Close", "Start over", "Puzzles"] { tab.click(label) }
  expect tab.is_visible("Remove A, par 2") and tab.count(css(".kept")) == 0
}

fn tab_to(tab: BrowserTab, target: Str) {
  for _ in 0..30 {
    if tab.is_focused(target) { return }
    tab.press("tab")
  }

  panic("Tab doesn't reach {target}")
}

test "on a phone, each Remove is big enough and clear of its title, and works by key and by finger" {
  set_time_limit(2m)
  tab = open_for(:finger, "/", width: 390)
  wide = "W".repeat(40)
  _ = hide_lambs(tab, [(wide, 3), ("B", 3)])
  start = rings_shown(tab)
  tab.press_in("Puzzles", "enter")
  buttons = tab.bounding_boxes(css(".remove"))
  expect buttons.size == 2 and buttons.all(box => box.width >= 24.0 and box.height >= 24.0)
  for title in tab.bounding_boxes(css(".handmade bdi")) {
    expect not buttons.any(box => box.overlaps(title))
  }

  key = each("enter", "space")
  tab_to(tab, "Remove B, par 3")
  tab.press(key)
  expect handmade_tiles(tab) == ["{wide} par 3 yours"] and tab.is_focused("Remove {wide}, par 3")
  tab.press("s")
  tab_to(tab, undo_button())
  tab.press(key)
  expect handmade_tiles(tab).size == 2 and tab.is_focused("B, par 3, yours")
  tab.press("w")

  tab.tap("Remove {wide}, par 3")
  undo = tab.bounding_box(undo_button())
  expect undo.width >= 24.0 and undo.height >= 24.0 and undo.y + undo.height < 700.0
  expect handmade_tiles(tab) == ["B par 3 yours"] and not tab.overflows_horizontally(css("dialog"))
  tab.tap(undo_button())
  expect handmade_tiles(tab) == ["B par 3 yours", "{wide} par 3 yours"]
  tab.click("Close")
  expect moves_line(tab) == "0 moves · par 3" and rings_shown(tab) == start
}

test "a held Enter removes one tile, or puts one back" {
  tab = open_tab("/")
  _ = hide_lambs(tab, [("A", 1), ("B", 1), ("C", 1)])
  tab.click("Puzzles")
  for (target, left) in [("Remove B, par 1", 2), ("Remove A, par 1", 1), (undo_button(), 2)] {
    tab.focus(target)
    tab.key_down("enter")
    for _ in 0..3 { tab.key_repeat("enter") }
    tab.key_up("enter")
    expect handmade_tiles(tab).size == left
  }
}

test "the focus goes to a neighboring tile if that has no Remove" {
  tab = open_tab(link_to(lamb_recipe("Sent", 2)))
  tab.click("Hint")
  _ = hide_lambs(tab, [("A", 1)])
  tab.click("Puzzles")
  tab.press_in("Remove A, par 1", "enter")
  expect tab.is_focused("Sent, par 2, unfinished")
}
