import test_tabs { open_tab }
import ./listening { SilentSpeaker, bars_played }
import ./speaker { Speaker }

with test_tabs, Speaker = SilentSpeaker {}

test "a click with no pointer press strikes a bar once" {
  tab = open_tab("/")
  tab.fire_event("Bar 3", "click")
  expect bars_played() == [3]
}

test "a mouse strikes a bar as it goes down, and not again as it comes up" {
  tab = open_tab("/")
  tab.hover("Bar 3")
  tab.pointer_down()
  expect bars_played() == [3]
  tab.pointer_up()
  expect bars_played() == [3]
}
