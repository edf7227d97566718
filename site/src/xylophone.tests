import test_tabs { open_tab }
import ./helpers { SilentSpeaker }
import ./speaker { Speaker }

with test_tabs, Speaker = SilentSpeaker {}

fn struck() -> List<Int> { Speaker.play.calls.map(call => Int(call.args.tone.bar)) }

test "a click with no pointer press strikes a bar once" {
  tab = open_tab("/")
  tab.fire_event("Bar 3", "click")
  expect struck() == [3]
}

test "a mouse strikes a bar as it goes down, and not again as it comes up" {
  tab = open_tab("/")
  tab.hover("Bar 3")
  tab.pointer_down()
  expect struck() == [3]
  tab.pointer_up()
  expect struck() == [3]
}
