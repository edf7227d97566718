// Whether the page fits its screen. site/test/fit.mjs measures every dialog, at many more widths.
import test_tabs { BrowserTab, css, open_tab }
import ./helpers { Pointer, moves_line, open_editor, open_for }
import ./hider
import ./listening { SilentSpeaker }
import ./music
import ./samples { lamb_recipe, link_to }
import ./speaker { Speaker }

with test_tabs, Speaker = SilentSpeaker {}

test "the page fits a small phone, and a laptop shows the whole game without scrolling" {
  tab = open_tab("/?puzzle=12")
  tab.resize(each(340, 390, 920), 700)
  expect not tab.overflows_horizontally(css("html"))
  tab.resize(1280, 720)
  for part in [".prompt", ".move-bar"] {
    box = tab.bounding_box(css(part))
    expect box.y + box.height <= 720.0
  }
}

test "a handmade puzzle with the widest title fits a laptop and a phone, as does its list" {
  tab = open_tab(link_to(lamb_recipe("W".repeat(40), 2)))
  tab.resize(1280, 720)
  for part in [".prompt", ".move-bar"] {
    box = tab.bounding_box(css(part))
    expect box.y + box.height <= 720.0
  }

  tab.resize(340, 700)
  tab.click("Hint")
  expect not tab.overflows_horizontally(css("html"))
  tab.click("Puzzles")
  expect not tab.overflows_horizontally(css("dialog"))
  expect tab.bounding_box("Make a puzzle").y < tab.bounding_box(css(".handmade")).y
}

fn expect_within(tab: BrowserTab, width: Int, targets: [Text]) {
  expect not tab.overflows_horizontally(css("html, dialog"))
  for box in targets.flat_map(target => tab.bounding_boxes(target)) {
    expect 0.0 <= box.x and box.x + box.width <= F64(width)
  }
}

test "puzzle 12 and the dialogs fit a phone's touch screen, and a window of 320 px" {
  set_time_limit(120s)
  (width, pointer): (Int, Pointer) =
    each((320, :finger), (360, :finger), (375, :finger), (390, :finger), (320, :mouse))
  tab = open_for(pointer, "/?puzzle=12", width: width)
  expect_within(tab, width, ["Hint"])
  for key in "w s ".repeat(5).words() { tab.press(key) }
  expect moves_line(tab) == "10 moves · par 6"
  expect_within(tab, width, ["Hint"])
  for name in ["Puzzles", "How to play"] {
    tab.click(name)
    expect_within(tab, width, [css("dialog"), "Close"])
    tab.click("Close")
  }

  open_editor(tab)
  for length in [18, 24, 30, 32] {
    tab.click("{length} pulses")
    expect_within(tab, width, [css("dialog"), "Close", css(".column")])
  }
}

test "in a long loop, a repeated note's circle is clear of the next one's digit" {
  tab = open_tab(link_to(hider.hide("A", music.read_tune("333.4" + ".".repeat(27)), 1, 0)))
  circles = tab.bounding_boxes(css(".roll g circle"))
  digits = tab.bounding_boxes(css(".roll text"))
  for at in 0..2 {
    expect digits[at].x + digits[at].width <= circles[at + 1].x + 1.0
  }
}
