import test_tabs { css, open_tab }
import ./helpers { SilentSpeaker, low_notes, notes_of, solve_first_puzzle }

with test_tabs, Speaker = SilentSpeaker {}

test "the first puzzle shows its tune, both rings and the low notes that they make" {
  tab = open_tab("/")
  expect tab.texts(css(".roll text")).join("") == "5434555"
  expect tab.texts(css(".fragment.outer .low")).join("") == "5355"
  expect tab.texts(css(".fragment.inner .low")).join("") == "445"

  // The inner player is eight pulses late, so their 4, 4 and 5 fall on pulses 11, 17 and 23.
  expect tab.texts(css(".third-voice .heard")).join("") == "5345455"
  expect tab.texts(css(".third-voice .in-place")).join("") == "5355"
  expect tab.texts(css(".third-voice .missing")).join("") == "445"
  expect tab.texts(css(".roll .in-place")).join("") == "5355"
  expect tab.is_visible("4 of 7 notes in place")
}

test "playing by ear is remembered, and hides the written notes until the tune is found" {
  tab = open_tab("/")
  tab.click("By ear")
  tab.reload()
  expect tab.count(css("#wheel text, .roll, .note.low")) == 0 and tab.count(css(".note")) == 24
  expect notes_of(tab, "Outer fragment 1") == "" and not tab.has_text(css("main"), "in place")
  solve_first_puzzle(tab)
  expect low_notes(tab) == "5434555" and tab.texts(css(".roll text")).join("") == "5434555"
}

test "the page fits a small phone, and a laptop shows the whole game without scrolling" {
  tab = open_tab("/?puzzle=12")
  tab.resize(each(340, 390, 920), 700)
  expect not tab.overflows_horizontally(css("html"))
  tab.resize(1280, 720)
  for part in [".prompt", ".move-bar"] {
    box = tab.bounding_box(css(part))
    expect box.y + box.height <= 720.0
  }
}

test "nothing that's done at random breaks the page" {
  set_time_limit(5m)
  tab = open_tab("/?puzzle={each(1, 9)}")
  tab.set_frame_rate(10)
  tab.run_random_steps(60)
}
