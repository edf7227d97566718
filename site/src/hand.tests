import test_tabs { BrowserTab, css, open_tab, wait }
import ./composer
import ./geometry { Point, polar }
import ./helpers {
  Pointer, fragment_in, low_notes, make_move, moves_line, notes_of, open_for, prompt, rings_shown,
  saved_wins,
}
import ./listening { SilentSpeaker, bars_played, tone_count }
import ./samples { middle_of }
import ./speaker { Speaker }

with test_tabs, Speaker = SilentSpeaker {}

const outer = 305.0
const inner = 212.0

fn point(tab: BrowserTab, angle: F64, radius: F64) {
  at = polar(angle, radius)
  tab.point_at(css("#wheel"), at.x, at.y)
}

fn drag_through(tab: BrowserTab, path: [(F64, F64)]) {
  point(tab, path[0].0, path[0].1)
  tab.pointer_down()
  for (angle, radius) in path[1..] { point(tab, angle, radius) }
}

const winning_turn = [(165.0, inner), (150.0, inner), (120.0, inner), (85.0, inner), (47.0, inner)]

test "a dragged ring is heard as it turns, and wins only when it's let go" {
  tab = open_tab("/")
  drag_through(tab, winning_turn)
  expect low_notes(tab) == "5434555" and tab.is_visible("Pause the rings")
  expect not tab.is_visible("There it is.") and saved_wins(tab) is none
  tab.pointer_up()
  expect tab.is_visible("There it is.") and moves_line(tab) == "1 move · par 1"
  expect saved_wins(tab) == `{"medals":[[1,"perfect"]]}`
  expect tab.is_disabled("Reverse")
}

test "the speaker is given the ring as it's held, before it's let go" {
  tab = open_tab("/")
  drag_through(tab, winning_turn)
  before = tone_count()
  wait(24 * 115ms)
  played = bars_played(from: before)
  heard = played.map(bar => if bar < 6 { "{bar}" } else { "." }).join("")
  expect heard.size == 24 and heard.repeat(2).contains("5..4..3..4..5..5..5.....")
}

test "a fragment that's carried to the other ring is traded" {
  tab = open_tab("/")
  drag_through(tab, [(30.0, outer), (30.0, 280.0), (32.0, inner), (100.0, inner), (165.0, inner)])
  tab.pointer_up()
  expect notes_of(tab, "Outer fragment 1") == "9 4 11"
  expect notes_of(tab, "Inner fragment 1") == "5 11 10"
  expect moves_line(tab) == "1 move · par 1" and tab.is_disabled("Reverse")
}

// The mouse goes in eight moves, as a test's finger does.
fn drag_straight(tab: BrowserTab, from: Point, to: Point, pointer: Pointer) {
  wheel = css("#wheel")
  if pointer == :finger {
    tab.finger_down(wheel, from.x, from.y)
    tab.finger_move(wheel, to.x, to.y)
    return tab.finger_up()
  }

  tab.point_at(wheel, from.x, from.y)
  tab.pointer_down()
  for step in 1..=8 {
    share = F64(step) / 8.0
    tab.point_at(wheel, from.x + (to.x - from.x) * share, from.y + (to.y - from.y) * share)
  }

  tab.pointer_up()
}

test "puzzle 3 is won by dragging inner fragment 3 straight to outer fragment 2" {
  set_time_limit(120s)
  pointer = each(Pointer.all)
  tab = open_for(pointer, "/?puzzle=3")
  start = composer.song(3).puzzle.start
  drag_straight(tab, middle_of(start, 6), middle_of(start, 1), pointer)
  expect prompt(tab) == "There it is. Found in 1 move, the fewest possible."
}

test "each straight drag between the rings does what pressing its two fragments does" {
  set_time_limit(5m)
  (number, pointer): (Int, Pointer) = each((3, :mouse), (12, :mouse), (3, :finger))
  tab = open_for(pointer, "/?puzzle={number}")
  tab.set_reduced_motion(true)
  tab.set_frame_rate(4)
  for _ in 0..2 { tab.press("p") }
  start = composer.song(number).puzzle.start
  for on_outer in 0..start.per_ring() {
    for on_inner in start.per_ring()..start.fragments.size {
      for seat in [on_outer, on_inner] { tab.click(fragment_in(seat, start.per_ring())) }
      pressed = (tab.texts(css("#wheel .note")), low_notes(tab), prompt(tab))
      for (from, to) in [(on_outer, on_inner), (on_inner, on_outer)] {
        tab.press("ctrl+z")
        drag_straight(tab, middle_of(start, from), middle_of(start, to), pointer)
        expect (tab.texts(css("#wheel .note")), low_notes(tab), prompt(tab)) == pressed
        expect moves_line(tab).starts_with("1 move")
      }

      tab.press("ctrl+z")
    }
  }
}

test "a ring that's dragged half way round has turned, though the hand ends on the other" {
  set_time_limit(120s)
  tab = open_tab("/?puzzle=3")
  drag_through(tab, List.filled_by(13, step => (45.0 + 15.0 * F64(step), inner)))
  for radius in [240.0, 270.0, outer] { point(tab, 225.0, radius) }
  tab.pointer_up()
  turned = open_tab("/?puzzle=3", browser: "other")
  make_move(turned, :turn(:inner, 6))
  expect rings_shown(tab) == rings_shown(turned) and moves_line(tab) == "1 move · par 1"
}

test "a drag that comes back to its start neither moves nor picks anything" {
  tab = open_tab("/")
  drag_through(tab, [(30.0, outer), (45.0, outer), (70.0, outer), (31.0, outer)])
  tab.pointer_up()
  expect tab.is_disabled("Undo") and tab.is_disabled("Reverse")
}

test "a shaky press still picks a fragment up" {
  tab = open_tab("/")
  drag_through(tab, [(30.0, outer), (32.0, outer)])
  tab.pointer_up()
  expect tab.is_enabled("Reverse")
}

test "Escape gives up a drag" {
  tab = open_tab("/")
  drag_through(tab, winning_turn)
  tab.press("escape")
  tab.pointer_up()
  expect low_notes(tab) == "5345455" and tab.is_disabled("Undo")
}

test "a finger turns a ring, unless the touch is interrupted" {
  set_time_limit(120s)
  is_interrupted = each(false, true)
  tab = open_for(:finger, "/")
  for index, (angle, radius) in winning_turn {
    at = polar(angle, radius)
    if index == 0 {
      tab.finger_down(css("#wheel"), at.x, at.y)
    } else {
      tab.finger_move(css("#wheel"), at.x, at.y)
    }
  }

  if is_interrupted { tab.cancel_touch() } else { tab.finger_up() }
  expect low_notes(tab) == if is_interrupted { "5345455" } else { "5434555" }
}

test "each bar comes to rest on its own pulse and ring" {
  tab = open_tab("/")
  tab.click("Turn the outer ring clockwise")
  for _ in 0..2 { tab.press_in("Outer fragment 2", "enter") }
  wait(2s)

  // The only 3 was on pulse 6. The turn took it to 8, and the reversal to 12, at the bottom.
  expect tab.attribute(css(".note", text: "3"), "transform") == "translate(0.0 305.0)"
  tab.press_in("Outer fragment 2", "enter")
  tab.press_in("Inner fragment 1", "enter")
  wait(2s)

  // That seat has pulses 9, 11 and 13, and the 3 is the last of them.
  expect tab.attribute(css(".note", text: "3"), "transform") == "translate(-54.9 204.8)"
  expect tab.is_focused("Outer fragment 2")
}

test "a key that moves the rings ends a drag" {
  tab = open_tab("/")
  drag_through(tab, winning_turn)
  tab.press("w")
  point(tab, 20.0, inner)
  tab.pointer_up()
  tab.click("Undo")
  expect low_notes(tab) == "5345455" and tab.is_disabled("Undo")
}

test "after a drag, a click with no pointer press picks a fragment up" {
  set_time_limit(120s)
  tab = open_for(:finger, "/")
  if each("mouse", "finger") == "mouse" {
    drag_through(tab, [(165.0, inner), (180.0, inner), (195.0, inner)])
    tab.pointer_up()
  } else {
    (from, to) = (polar(165.0, inner), polar(195.0, inner))
    tab.finger_down(css("#wheel"), from.x, from.y)
    tab.finger_move(css("#wheel"), to.x, to.y)
    tab.finger_up()
  }

  expect moves_line(tab) == "1 move · par 1" and tab.is_disabled("Reverse")
  tab.fire_event("Outer fragment 1", "click")
  expect tab.attribute("Outer fragment 1", "aria-pressed") == "true" and tab.is_enabled("Reverse")
}
