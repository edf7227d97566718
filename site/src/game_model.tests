// Plays puzzle 2 on the page and on a plain model, which shares no code with the game.
import test_tabs { BrowserTab, css, open_tab, wait }
import ./helpers { dots, fragment_in, low_notes, make_move, moves_line, notes_of, saved_wins }
import ./listening { SilentSpeaker, tone_count, tones_played }
import ./music { Player }
import ./rings { Move }
import ./speaker { Speaker }

with test_tabs, Speaker = SilentSpeaker {}

const wanted = "3.45..4.32..1.23.."

// The first three fragments are the outer player's.
data Model { fragments: List<List<Int>>, turns: List<Int> = [0, 0] }

const first_model = Model {
  fragments: [[3, 4, 10], [10, 3, 4], [1, 2, 10], [11, 5, 9], [11, 2, 9], [11, 3, 9]],
}

fn Model.bars(self) -> List<Int> {
  var bars = List.filled(18, 0)
  for ring in 0..2 {
    for beat, bar in @fragments[3 * ring..3 * ring + 3].flat_map(notes => notes) {
      bars[(2 * (beat + @turns[ring]) + ring).floor_mod(18)] = bar
    }
  }

  bars
}

fn Model.tune(self) -> Text {
  @bars().map(bar => if bar < 6 { "{bar}" } else { "." }).join("")
}

fn Model.is_won(self) -> Bool { @tune().repeat(2).contains(wanted) }

type Place = u8 where it < 3

// `mend` reverses the fragment that begins back to front, so that many runs pass through a win.
type Step =
  | turn(player: Player, is_clockwise: Bool)
  | reverse(player: Player, place: Place)
  | trade(outer: Place, inner: Place)
  | mend
  | undo
  | redo
  | start_over
  | come_back(by_reload: Bool)

type Steps = List<Step> where it.size <= 12

// Makes a move on both, and returns the model after it.
fn after_move(tab: BrowserTab, take model: Model, move: Move) -> Model {
  make_move(tab, move)
  match move {
    :turn(player, steps) => model.turns[Int(player)] += steps
    :reverse(seat) => model.fragments[seat].reverse()
    :trade(a, b) => model.fragments.swap(a, b)
  }

  model
}

fn check_steps(steps: [Step]) {
  tab = open_tab("/?puzzle=2")
  tab.set_frame_rate(4)
  var versions: List<Model> = [first_model], at = 0, has_won = false
  for step in steps {
    model = versions[at]
    expect tab.is_enabled("Undo") == (at > 0) and tab.is_enabled("Redo") == (at < versions.size - 1)
    changed: Model? = match step {
      :turn(player, is_clockwise) =>
        after_move(tab, model, :turn(player, if is_clockwise { 1 } else { -1 }))
      :reverse(player, place) => after_move(tab, model, :reverse(3 * Int(player) + place))
      :trade(outer, inner) => after_move(tab, model, :trade(outer, 3 + inner))
      :mend => after_move(tab, model, :reverse(1))
      :start_over if tab.is_enabled("Start over") => {
        tab.click("Start over")
        first_model
      }
      :start_over => {
        expect model.bars() == first_model.bars()
        none
      }
      :undo => {
        tab.press("ctrl+z")
        at = max(at - 1, 0)
        none
      }
      :redo => {
        tab.press("ctrl+shift+z")
        at = min(at + 1, versions.size - 1)
        none
      }
      :come_back(by_reload) => {
        count = if model.is_won() { "0 moves · par 1" } else { moves_line(tab) }
        if by_reload { tab.reload() } else { choose_again(tab) }
        expect moves_line(tab) == count

        // No puzzle opens solved.
        versions = [if model.is_won() { first_model } else { model }]
        at = 0
        none
      }
    }

    if changed is some(next) {
      at += 1
      versions.truncate(at)
      versions.push(next)
    }

    has_won = has_won or versions[at].is_won()
    expect_shown(tab, versions[at])
    expect (saved_wins(tab) is not none) == has_won
  }

  expect dots(tab, ".heard") == versions[at].tune().replace(".", "")
  expect_played(tab, versions[at])
}

fn choose_again(tab: BrowserTab) {
  tab.click("Puzzles")
  tab.click(css(".tile", showing: "Skipping Stones"))
}

fn expect_shown(tab: BrowserTab, model: Model) {
  for seat, notes in model.fragments {
    expect notes_of(tab, fragment_in(seat, 3)) == notes.map(bar => "{bar}").join(" ")
  }

  expect low_notes(tab) == model.tune().replace(".", "")
  expect tab.is_visible("There it is.") == model.is_won()
}

// Plays one loop from the top. A third player's notes, after a win, are left out.
fn expect_played(tab: BrowserTab, model: Model) {
  if tab.is_visible("Pause the rings") { tab.click("Pause the rings") }
  before = tone_count()
  tab.click("Play the rings")
  wait(18 * 115ms - 10ms)
  tones = tones_played(from: before)
  expect tones.filter(tone => tone.octaves_up == 0).map(tone => Int(tone.bar)) == model.bars()
}

test "the page shows, plays and judges the rings as a plain model does" (steps: Steps) {
  set_time_limit(5m)
  check_steps(steps)
}

test "a win comes and goes with the rings, through turns, trades, undo and redo" {
  check_steps([
    :mend, :turn(:outer, true), :turn(:inner, true), :trade(0, 2), :undo, :redo, :trade(0, 2),
    :start_over, :undo,
  ])
}

test "a puzzle is found as it was left, unless that was at its answer" {
  back = Step.come_back(each(true, false))
  check_steps([
    :turn(:inner, true), :trade(0, 2), back, :reverse(:inner, 0), :undo, back, :start_over, back,
    :mend, back, :mend, :turn(:outer, true), back,
  ])
}
