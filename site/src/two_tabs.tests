// What's kept when the page is open in two tabs at once.
import test_tabs { BrowserTab, open_tab }
import ./composer
import ./helpers {
  composed_tiles, drafted, fragment_in, handmade_tiles, heading, hide_as, hide_lambs, make_move,
  moves_line, news, notes_of, open_editor, peek_at_handmade, prompt, saved_wins, solve_first_puzzle,
  undo_button, write_tune,
}
import ./listening { SilentSpeaker }
import ./recipe { Recipe }
import ./samples { lamb_recipe, link_to, route_of_puzzle }
import ./speaker { Speaker }

with test_tabs, Speaker = SilentSpeaker {}

test "two tabs keep each other's wins" {
  (first, second) = (open_tab("/?puzzle=1"), open_tab("/?puzzle=2"))
  solve_first_puzzle(first)
  for _ in 0..2 { second.press_in("Outer fragment 2", "enter") }
  first.click("Puzzles")
  expect first.is_visible("2 of 12 found") and heading(first) == "No. 1 Little Lamb"
}

test "two tabs keep each other's moves" {
  (first, second) = (open_tab("/?puzzle=4"), open_tab("/?puzzle=5"))
  make_move(first, :reverse(0))
  make_move(second, :trade(0, 3))
  make_move(first, :reverse(1))
  for tab in [first, second] { tab.reload() }

  expect (moves_line(first), moves_line(second)) == ("2 moves · par 2", "1 move · par 2")
}

test "two tabs keep each other's moves on handmade puzzles" {
  first = open_tab(link_to(lamb_recipe("A", 4)))
  second = open_tab(link_to(lamb_recipe("B", 4)))
  make_move(first, :reverse(0))
  make_move(second, :trade(0, 4))
  make_move(first, :reverse(1))
  for tab in [first, second] { tab.reload() }

  expect (moves_line(first), moves_line(second)) == ("2 moves · par 4", "1 move · par 4")
}

test "a hint in a second tab leaves the first one's moves, and counts against a star" {
  (first, second) = (open_tab("/?puzzle=500"), open_tab("/?puzzle=500"))
  for key in "w s w s w".words() { first.press(key) }
  second.click("Hint")
  first.reload()
  expect moves_line(first) == "5 moves · par 3"
  first.click("Start over")
  for move in route_of_puzzle(500) { make_move(first, move) }

  expect moves_line(first) == "3 moves · par 3"
  expect saved_wins(first) == `{"medals":[[500,"found"]]}`
}

test "undoing nothing in a second tab leaves a link's moves, and its tile" {
  link = link_to(lamb_recipe("A", 4))
  (first, second) = (open_tab(link), open_tab(link))
  for key in "w s w".words() { first.press(key) }
  first.close()
  second.press("ctrl+z")
  second.reload()
  expect moves_line(second) == "3 moves · par 4"
  expect peek_at_handmade(second) == ["A par 4 unfinished"]
}

test "two tabs write on one draft" {
  (first, second) = (open_tab("/"), open_tab("/"))
  for tab in [first, second] { open_editor(tab) }
  write_tune(first, "1" + ".".repeat(23))
  write_tune(second, ".2" + ".".repeat(16))
  expect drafted(first) == "12" + ".".repeat(16)
}

test "a hint alone lists a composed puzzle, even in another tab's open list" {
  (first, second) = (open_tab("/"), open_tab("/?puzzle=500"))
  first.click("Puzzles")
  second.click("Hint")
  expect composed_tiles(first) == ["No. 500 Swallows on the Hill unfinished"]
}

test "Undo keeps what another tab has removed, hidden or played meanwhile" {
  first = open_tab("/")
  links = hide_lambs(first, [("A", 1), ("B", 2), ("C", 3)])
  second = open_tab(links[2])
  for tab in [first, second] { tab.click("Puzzles") }
  for label in ["Remove A, par 1", "Remove C, par 3"] { first.click(label) }
  for label in ["Remove B, par 2", "Close", "Hint"] { second.click(label) }
  open_editor(second)
  hide_as(second, "D", 1)
  for _ in 0..2 { first.click(undo_button()) }
  expect handmade_tiles(first) == ["D par 1 yours", "C par 3 unfinished", "A par 1 yours"]
  expect peek_at_handmade(second) == handmade_tiles(first)
}

test "a removed puzzle that another tab plays comes first, and stays there after Undo" {
  set_time_limit(2m)
  first = open_tab("/")
  links = hide_lambs(first, [("A", 4), ("B", 4), ("C", 4)])
  second = open_tab(links[0])
  for label in ["Puzzles", "Remove A, par 4"] { first.click(label) }
  second.press("w")
  expect handmade_tiles(first) == ["A par 4 unfinished", "C par 4 yours", "B par 4 yours"]
  first.click(undo_button())
  second.click("Start over")
  expect handmade_tiles(first) == ["A par 4 yours", "C par 4 yours", "B par 4 yours"]
}

test "a Remove that another tab's win has overtaken leaves the win in the list" {
  tab = open_tab("/")
  code = hide_lambs(tab, [("A", 1)])[0].replace("/?handmade=", "")
  tab.click("Puzzles")
  won = "\{\"records\":\{\"{code}\":\{\"is_mine\":true,\"medal\":\"perfect\"}}}"
  tab.store(:local, "third-melody.handmade", won, is_heard: false)
  tab.click("Remove A, par 1")
  expect handmade_tiles(tab) == ["★ A par 1"] and news(tab) == ""
  tab.press("s")
  expect moves_line(tab) == "0 moves · par 1"
}

// ---- Puzzle 2 in both tabs, against a plain model of what's kept ----

// The moves reverse one of the first three fragments, and the second is the one that's wrong.
type Seat = u8 where it < 3
type Press = reverse(Seat) | undo | redo | start_over | hint | put_down | reload
type Presses = List<(Bool, Press)> where it.size <= 10

fn reversed_by(moves: [Seat]) -> List<Bool> {
  List.filled_by(3, seat => moves.count(it => it == seat) % 2 == 1)
}

fn is_won(moves: [Seat]) -> Bool { reversed_by(moves) == [false, true, false] }

data Kept { moves: List<Seat> = [], was_helped: Bool = false }
data Model { versions: List<List<Seat>>, at: Size = 0, was_helped: Bool }

fn opened(kept: Kept) -> Model {
  Model { versions: [kept.moves], was_helped: kept.was_helped }
}

fn Model.moves(self) -> List<Seat> { @versions[@at] }

fn Model.go_to(edit self, take moves: List<Seat>) {
  @at += 1
  @versions.truncate(@at)
  @versions.push(moves)
}

fn press_on_both(tab: BrowserTab, edit model: Model, edit kept: Kept, press: Press) {
  before = model.moves()
  match press {
    :reverse(seat) => {
      make_move(tab, :reverse(seat))
      model.go_to(before + [seat])
      if is_won(model.moves()) {
        model.was_helped = model.was_helped or kept.was_helped
        expect prompt(tab).ends_with("with help.") == model.was_helped
      }
    }
    :undo => {
      tab.press("ctrl+z")
      model.at = max(model.at - 1, 0)
    }
    :redo => {
      tab.press("ctrl+shift+z")
      model.at = min(model.at + 1, model.versions.size - 1)
    }
    :start_over => if not before.is_empty() {
      tab.click("Start over")
      model.go_to([])
    }
    :hint => {
      tab.press("h")
      if not is_won(before) { (model.was_helped, kept.was_helped) = (true, true) }
    }
    :put_down => tab.press("escape")
    :reload => {
      tab.reload()
      model = opened(kept)
      return
    }
  }

  now = model.moves()
  if reversed_by(now) == reversed_by(before) {
    if kept.moves == before { kept.moves = now }
  } else if is_won(now) {
    kept = Kept {}
  } else {
    kept = Kept { moves: now, was_helped: kept.was_helped or model.was_helped }
  }
}

fn expect_shown(tab: BrowserTab, moves: [Seat]) {
  expect moves_line(tab) == "{moves.size.with_noun("move", "moves")} · par 1"
  for seat, is_reversed in reversed_by(moves) {
    bars: List<Str> = [["3", "4", "10"], ["10", "3", "4"], ["1", "2", "10"]][seat]
    expect notes_of(tab, fragment_in(seat, 3))
      == (if is_reversed { bars.reversed() } else { bars }).join(" ")
  }
}

fn link_to_copy() -> Text {
  puzzle = composer.song(2).puzzle
  bars = puzzle.start.strokes().map(stroke => stroke.bar)
  link_to(Recipe { title: "A", par: 1, tune: puzzle.tune, bars, turn: 0 })
}

fn check_presses(is_handmade: Bool, presses: [(Bool, Press)]) {
  address = if is_handmade { link_to_copy() } else { "/?puzzle=2" }
  tabs = [open_tab(address), open_tab(address)]
  for tab in tabs { tab.set_frame_rate(4) }

  var kept = Kept {}
  var models = [opened(kept), opened(kept)]
  for (is_second, press) in presses {
    at = if is_second { 1 } else { 0 }
    press_on_both(tabs[at], edit models[at], edit kept, press)
    expect_shown(tabs[at], models[at].moves())
  }

  // A win shows whether a hint was kept.
  for press in [Press.reload, :start_over, :reverse(1)] {
    press_on_both(tabs[0], edit models[0], edit kept, press)
    expect_shown(tabs[0], models[0].moves())
  }
}

test "whatever two tabs press, the last rings to change are kept, with any hint" (
  is_handmade: Bool,
  presses: Presses,
) {
  set_time_limit(120s)
  check_presses(is_handmade, presses)
}

test "a hint in one tab counts in the other, whether that moves on or wins at once" {
  moves: List<(Bool, Press)> = each([(false, :reverse(0))], [(false, :reverse(1))])
  check_presses(each(false, true), [(true, Press.hint)] + moves)
}

test "starting over from moves that cancel out clears them, but not another tab's" {
  in_a_circle: List<(Bool, Press)> = [(false, :reverse(0)), (false, :reverse(0))]
  others: List<(Bool, Press)> = each([], [(true, :reverse(2))])
  undoing: List<(Bool, Press)> = each([], [(false, :undo)])
  check_presses(each(false, true), in_a_circle + others + [(false, Press.start_over)] + undoing)
}
