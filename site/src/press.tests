// Tries each way of pressing after each other way, since one may leave something behind.
import test_tabs { BrowserTab, css, open_tab, wait }
import ./helpers { moves_line, open_for }
import ./listening { SilentSpeaker, bars_played, tone_count }
import ./speaker { Speaker }

with test_tabs, Speaker = SilentSpeaker {}

// A press isn't whole if the pointer is dragged, or taken away.
table Way           | is_whole: Bool {
  plain_click       | true
  mouse             | true
  slow_mouse        | true
  finger            | true
  held_enter        | true
  held_space        | true
  dragged_mouse     | false
  dragged_finger    | false
  interrupted_touch | false
}

// A control is `at` a point of a `picture`. A drag goes `away`, in a direction that makes no move.
data Control { label: Text, picture: Text, at: (F64, F64), away: (F64, F64) }

fn press(tab: BrowserTab, control: Control, way: Way) {
  Control { label, picture, at, away } = control
  match way {
    :plain_click => tab.fire_event(label, "click")
    :mouse | :slow_mouse | :dragged_mouse => {
      tab.point_at(css(picture), at.0, at.1)
      tab.pointer_down()
      if way == :slow_mouse { wait(2s) }
      if way == :dragged_mouse { tab.point_at(css(picture), away.0, away.1) }
      tab.pointer_up()
    }
    :finger | :dragged_finger | :interrupted_touch => {
      tab.finger_down(css(picture), at.0, at.1)
      if way != :finger { tab.finger_move(css(picture), away.0, away.1) }
      if way == :interrupted_touch { tab.cancel_touch() } else { tab.finger_up() }
    }
    :held_enter => hold_key(tab, label, "enter")
    :held_space => hold_key(tab, label, "space")
  }
}

fn hold_key(tab: BrowserTab, label: Str, key: Str) {
  tab.focus(label)
  tab.key_down(key)
  tab.key_repeat(key)
  tab.key_up(key)
}

test "every press of a bar strikes it once" {
  set_time_limit(5m)
  bar = Control { label: "Bar 3", picture: ".xylophone", at: (88.0, 62.0), away: (152.0, 62.0) }
  tab = open_for(:finger, "/")
  tab.set_frame_rate(4)
  first = each(Way.all)
  for way in Way.all.flat_map(second => [first, second]) {
    before = tone_count()
    press(tab, bar, way)
    expect (way, bars_played(from: before)) == (way, [3])
  }
}

test "every whole press of a fragment picks it up, and doesn't go on to reverse it" {
  set_time_limit(5m)
  fragment = Control {
    label: "Outer fragment 2",
    picture: "#wheel",
    at: (305.0, 0.0),
    away: (358.0, 0.0),
  }

  tab = open_for(:finger, "/")
  tab.set_frame_rate(4)
  first = each(Way.all)
  for way in Way.all.flat_map(second => [first, second]) {
    press(tab, fragment, way)
    expect (way, tab.is_enabled("Reverse")) == (way, way.is_whole)
    expect moves_line(tab) == "0 moves · par 1"
    tab.press("escape")
  }
}

test "a key that's held acts once, as a shortcut or on a button" {
  tab = open_tab("/")
  hold_key(tab, "Turn the outer ring clockwise", each("w", "enter", "space"))
  expect moves_line(tab) == "1 move · par 1"
  tab.click("Turn the outer ring counterclockwise")
  expect moves_line(tab) == "0 moves · par 1"
}
