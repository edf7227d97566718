import test_tabs { css, open_tab }
import ./listening { SilentSpeaker }
import ./speaker { Speaker }

with test_tabs, Speaker = SilentSpeaker {}

test "the help explains making, sending and removing a puzzle" {
  tab = open_tab("/")
  tab.click("How to play")
  for name in ["Make a puzzle", "Hide it", "Copy link", "Handmade", "Remove takes"] {
    expect tab.has_text(css("dialog"), name)
  }
}
