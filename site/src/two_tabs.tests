// Plays puzzle 2 in two tabs at once, and compares what's kept with a plain model.
import test_tabs { BrowserTab, open_tab }
import ./composer
import ./helpers { fragment_in, make_move, moves_line, notes_of, prompt }
import ./listening { SilentSpeaker }
import ./recipe { Recipe }
import ./samples { link_to }
import ./speaker { Speaker }

with test_tabs, Speaker = SilentSpeaker {}

// The moves reverse one of the first three fragments, and the second is the one that's wrong.
type Seat = u8 where it < 3
type Press = reverse(Seat) | undo | redo | start_over | hint | put_down | reload
type Presses = List<(Bool, Press)> where it.size <= 10

fn reversed_by(moves: [Seat]) -> List<Bool> {
  List.filled_by(3, seat => moves.count(it => it == seat) % 2 == 1)
}

fn is_won(moves: [Seat]) -> Bool { reversed_by(moves) == [false, true, false] }

data Kept { moves: List<Seat> = [], was_helped: Bool = false }
data Model { versions: List<List<Seat>>, at: Size = 0, was_helped: Bool }

fn opened(kept: Kept) -> Model {
  Model { versions: [kept.moves], was_helped: kept.was_helped }
}

fn Model.moves(self) -> List<Seat> { @versions[@at] }

fn Model.go_to(edit self, take moves: List<Seat>) {
  @at += 1
  @versions.truncate(@at)
  @versions.push(moves)
}

fn press_on_both(tab: BrowserTab, edit model: Model, edit kept: Kept, press: Press) {
  before = model.moves()
  match press {
    :reverse(seat) => {
      make_move(tab, :reverse(seat))
      model.go_to(before + [seat])
      if is_won(model.moves()) {
        model.was_helped = model.was_helped or kept.was_helped
        expect prompt(tab).ends_with("with help.") == model.was_helped
      }
    }
    :undo => {
      tab.press("ctrl+z")
      model.at = max(model.at - 1, 0)
    }
    :redo => {
      tab.press("ctrl+shift+z")
      model.at = min(model.at + 1, model.versions.size - 1)
    }
    :start_over => if not before.is_empty() {
      tab.click("Start over")
      model.go_to([])
    }
    :hint => {
      tab.press("h")
      if not is_won(before) { (model.was_helped, kept.was_helped) = (true, true) }
    }
    :put_down => tab.press("escape")
    :reload => {
      tab.reload()
      model = opened(kept)
      return
    }
  }

  now = model.moves()
  if reversed_by(now) == reversed_by(before) {
    if kept.moves == before { kept.moves = now }
  } else if is_won(now) {
    kept = Kept {}
  } else {
    kept = Kept { moves: now, was_helped: kept.was_helped or model.was_helped }
  }
}

fn expect_shown(tab: BrowserTab, moves: [Seat]) {
  expect moves_line(tab) == "{moves.size.with_noun("move", "moves")} · par 1"
  for seat, is_reversed in reversed_by(moves) {
    bars: List<Str> = [["3", "4", "10"], ["10", "3", "4"], ["1", "2", "10"]][seat]
    expect notes_of(tab, fragment_in(seat, 3))
      == (if is_reversed { bars.reversed() } else { bars }).join(" ")
  }
}

fn link_to_copy() -> Text {
  puzzle = composer.song(2).puzzle
  bars = puzzle.start.strokes().map(stroke => stroke.bar)
  link_to(Recipe { title: "A", par: 1, tune: puzzle.tune, bars, turn: 0 })
}

fn check_presses(is_handmade: Bool, presses: [(Bool, Press)]) {
  address = if is_handmade { link_to_copy() } else { "/?puzzle=2" }
  tabs = [open_tab(address), open_tab(address)]
  for tab in tabs { tab.set_frame_rate(4) }

  var kept = Kept {}
  var models = [opened(kept), opened(kept)]
  for (is_second, press) in presses {
    at = if is_second { 1 } else { 0 }
    press_on_both(tabs[at], edit models[at], edit kept, press)
    expect_shown(tabs[at], models[at].moves())
  }

  // A win shows whether a hint was kept.
  for press in [Press.reload, :start_over, :reverse(1)] {
    press_on_both(tabs[0], edit models[0], edit kept, press)
    expect_shown(tabs[0], models[0].moves())
  }
}

test "whatever two tabs press, the last rings to change are kept, with any hint" (
  is_handmade: Bool,
  presses: Presses,
) {
  set_time_limit(120s)
  check_presses(is_handmade, presses)
}

test "a hint in one tab counts in the other, whether that moves on or wins at once" {
  moves: List<(Bool, Press)> = each([(false, :reverse(0))], [(false, :reverse(1))])
  check_presses(each(false, true), [(true, Press.hint)] + moves)
}

test "starting over from moves that cancel out clears them, but not another tab's" {
  in_a_circle: List<(Bool, Press)> = [(false, :reverse(0)), (false, :reverse(0))]
  others: List<(Bool, Press)> = each([], [(true, :reverse(2))])
  undoing: List<(Bool, Press)> = each([], [(false, :undo)])
  check_presses(each(false, true), in_a_circle + others + [(false, Press.start_over)] + undoing)
}
