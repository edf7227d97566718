import test_tabs { BrowserTab, css, open_tab, role, wait }
import ./helpers { make_move, open_editor, solve_first_puzzle }
import ./listening { SilentSpeaker, bars_played, times_played, tone_count, tones_played }
import ./rings { Move }

with test_tabs, Speaker = SilentSpeaker {}

fn tones(from: Size, count: Size) -> List<Tone> { tones_played(from: from)[..count] }

fn bars(from: Size, count: Size) -> Text { tones(from, count).map(tone => "{tone.bar}").join(" ") }

// The milliseconds from each tone to the next.
fn gaps(from: Size, count: Size) -> List<Int> {
  times = times_played(from: from)
  List.filled_by(count, i => (times[i + 1] - times[i]).ms())
}

const first_loop = "5 11 11 9 10 9 3 11 11 9 10 4 5 11 11 9 10 4 5 11 11 9 10 5"

test "the page is silent until it's asked, and then plays the rings evenly, round and round" {
  tab = open_tab("/")
  wait(2s)
  expect tone_count() == 0
  tab.click("Play the rings")
  wait(6s)
  expect bars(0, 24) == first_loop and bars(24, 24) == first_loop
  expect gaps(0, 48).all(gap => gap == 115)
}

test "the tune is played twice in its own rhythm, and then the rings come in" {
  tab = open_tab("/")
  tab.click("Hear the tune")
  wait(10s)
  expect bars(0, 14) == "5 4 3 4 5 5 5 5 4 3 4 5 5 5"
  expect gaps(0, 7) == [345, 345, 345, 345, 345, 345, 690]
  expect bars(14, 24) == first_loop and tab.is_visible("Pause the rings")
}

test "slow strokes come from the two sides in turn" {
  tab = open_tab("/")
  tab.click("Slow")
  tab.click("Play the rings")
  wait(12s)
  expect gaps(0, 30).all(gap => gap == 380)
  for pulse, tone in tones(0, 30) {
    expect tone.pan == if pulse % 2 == 0 { -0.85 } else { 0.85 }
  }
}

test "a change of speed glides, and drops no stroke" {
  tab = open_tab("/")
  tab.click("Slow")
  tab.click("Play the rings")
  tab.click("Full speed")
  wait(6s)
  expect bars(0, 24) == first_loop
  expect gaps(0, 12) == gaps(0, 12).sorted().reversed() and gaps(0, 1)[0] > 300
  expect gaps(12, 10).all(gap => gap == 115)
}

test "each player, and the low notes, can be heard alone" {
  (label, expected) = each(
    ("Outer", "5 11 10 3 11 10 5"),
    ("Inner", "11 9 9 11 9 4 11"),
    ("Low notes", "5 3 4 5 4 5 5"),
  )

  tab = open_tab("/")
  tab.click(label)
  wait(3s)
  expect bars(0, 7) == expected
}

test "a move starts the rings, and is heard" {
  tab = open_tab("/")
  tab.click("Outer fragment 2")
  tab.click("Outer fragment 2")
  wait(2s)
  expect bars(0, 12) == "5 11 11 9 10 9 10 11 11 9 3 4"
}

test "turning a ring back to where it began starts the rings too" {
  tab = open_tab("/")
  for key in ["w", "t", "t"] { tab.press(key) }
  before = tone_count()
  tab.press("q")
  wait(1s)
  expect tone_count() > before and bars(before, 4) == "5 11 11 9"
}

test "every way of changing the rings brings them in, unless they're paused" {
  tab = open_tab("/")
  for _ in 0..each(1, 2) { tab.press("w") }
  tab.press("s")
  tab.click("Undo")
  listening = each("t", "t t", "p")
  for key in listening.words() { tab.press(key) }
  expect tab.is_visible("Play the rings")
  turn = "Turn the outer ring"
  label = each("{turn} clockwise", "{turn} counterclockwise", "Undo", "Redo", "Start over")
  tab.click(role(:button, label))
  expect tab.is_visible("Pause the rings") == (listening != "p")
}

test "a pause lasts through a move, and through a win" {
  tab = open_tab("/")
  tab.click("Play the rings")
  wait(1s)
  tab.click("Pause the rings")
  before = tone_count()
  solve_first_puzzle(tab)
  wait(3s)
  expect tone_count() == before and tab.count(css(".is-struck")) == 0
}

test "a pause lasts through a visit to the editor, unless the draft is played" {
  tab = open_tab("/?puzzle=12")
  for label in ["Play the rings", "Pause the rings"] { tab.click(label) }
  open_editor(tab)
  plays_draft = each(false, true)
  if plays_draft {
    for label in ["Play the draft", "Stop the draft"] { tab.click(label) }
  }

  tab.click("Close")
  before = tone_count()
  tab.press("w")
  wait(1s)
  expect tab.is_visible("Pause the rings") == plays_draft and (tone_count() > before) == plays_draft
}

test "someone who has paused isn't startled by the next puzzle" {
  tab = open_tab("/")
  for _ in 0..2 { tab.press("p") }
  before = tone_count()
  solve_first_puzzle(tab)
  tab.click("Next puzzle")
  wait(1s)
  expect tone_count() == before
}

test "a puzzle that's chosen during another's tune plays its own from the top" {
  tab = open_tab("/")
  tab.click("Hear the tune")
  wait(1s)
  tab.click("Puzzles")
  before = tone_count()
  tab.click("Westminster")
  wait(1200ms)
  expect bars_played(from: before) == [5, 3, 4, 1]
}

test "a puzzle that's taken up again is silent after a reload, and opens with its tune from the list" {
  tab = open_tab("/?puzzle=4")
  make_move(tab, :reverse(0))
  tab.reload()
  expect tab.is_visible("Play the rings") and tab.is_visible("Hear the tune")
  tab.click("Puzzles")
  tab.click("Westminster")
  expect tab.is_visible("Stop the tune")
}

test "the bar that's lit is the one that's sounding" {
  tab = open_tab("/")
  tab.click("Slow")
  tab.click("Outer fragment 1")
  tab.click("Outer fragment 1")
  wait(200ms)
  for bar in "10 11 11 9 5 9 3".words() {
    expect tab.texts(css(".note.is-struck")) == [bar]
    wait(380ms)
  }
}

test "a win brings in both players at full speed, and a third for two loops" {
  tab = open_tab("/")
  tab.click("Slow")
  tab.click("Outer")
  solve_first_puzzle(tab)
  expect tab.has_text(css(".tally"), "A third player")
  wait(15s)
  doubled = tones_played().filter(tone => tone.octaves_up == 2)
  expect doubled.map(tone => Int(tone.bar)).sorted() == [3, 3, 4, 4, 4, 4, 5, 5, 5, 5, 5, 5, 5, 5]
  expect gaps(tone_count() - 25, 24).all(gap => gap == 115)
  expect not tab.has_text(css(".tally"), "A third player")
}

test "the mallets come down in turn, each on its own player's bar" {
  tab = open_tab("/")
  tab.click("Slow")
  tab.click("Play the rings")
  wait(200ms)
  for (player, bar) in [("outer", 5), ("inner", 11), ("outer", 11), ("inner", 9), ("outer", 10)] {
    expect tab.count(css(".is-down")) == 1 and tab.texts(css(".key.is-struck")) == ["{bar}"]
    style = tab.attribute(css(".{player}.is-down"), "style") else ""
    expect style.contains(" {32 * bar - 8}px ")
    wait(380ms)
  }
}

test "a bar can be struck by hand, and only those below the mark are shown as low" {
  tab = open_tab("/")
  tab.click("Bar 6, the marked bar")
  tab.press_in("Bar 2", "enter")
  expect bars(0, tone_count()) == "6 2"
  expect tab.texts(css(".key.low")) == ["1", "2", "3", "4", "5"]
}

// Puzzle 8 has the longest kind of loop, and the marked bar on pulses 11 and 19 of its answer.
const herons_walk = "1 11 9 2 10 9 3 10 10 11 9 6 5 9 11 4 10 11 3 6 2 9 11 10 3 11 9 2 10 9 1 10"

fn solve_herons_walk_in_silence(tab: BrowserTab) {
  for _ in 0..2 { tab.press("p") }
  make_move(tab, :turn(:inner, -6))
  make_move(tab, :reverse(2))
  make_move(tab, :trade(0, 6))
}

test "a long loop is played whole, and the third player leaves out the marked bar" {
  tab = open_tab("/?puzzle=8")
  solve_herons_walk_in_silence(tab)
  before = tone_count()
  tab.click("Play the rings")
  wait(32 * 115ms - 10ms)
  played = tones_played(from: before)
  expect played.filter(it => it.octaves_up == 0).map(it => "{it.bar}").join(" ") == herons_walk
  expect played.filter(it => it.octaves_up == 2).map(it => "{it.bar}").join("") == "1235432321"
}

test "the marked bar is neither heard nor shown among the low notes" {
  tab = open_tab("/?puzzle=8")
  solve_herons_walk_in_silence(tab)
  expect tab.count(css(".note", text: "6")) == 2 and tab.count(css(".note.low")) == 10
  tab.click("Play the rings")
  wait(8s)
  tab.click("Pause the rings")
  before = tone_count()
  tab.click("Low notes")
  wait(32 * 115ms - 10ms)
  expect bars(before, tone_count() - before) == "1 2 3 5 4 3 2 3 2 1"
  expect gaps(before, 9) == [3, 3, 6, 3, 3, 2, 4, 3, 3].map(pulses => 115 * pulses)
}

test "a key alone wakes the speaker, with no click" {
  tab = open_tab("/")
  expect Speaker.wake.calls.is_empty()
  tab.press(each("p", "t", "w"))
  wait(100ms)
  expect not Speaker.wake.calls.is_empty()
}

test "the xylophone shows the tune's bars as it's played" {
  tab = open_tab("/")
  tab.click("Hear the tune")
  wait(100ms)
  for lit in ["5", "", "", "4", "", "", "3"] {
    expect tab.texts(css(".key.is-struck")).join("") == lit
    wait(115ms)
  }
}

// After taking `at_first` tones, this refuses one for each bit of `pattern` that's set.
data BalkySpeaker { at_first: Int, pattern: Int }

BalkySpeaker is Speaker {
  fn wake(self) {}

  fn play(edit self, _tone: Tone, _at: Duration) -> Bool {
    if @at_first > 0 {
      @at_first -= 1
      return true
    }

    is_refused = @pattern % 2 == 1
    @pattern /= 2
    not is_refused
  }

  fn is_on_its_way(self, _at: Duration, _now: Duration) -> Bool { false }
}

// The patterns fall on the first note, on the end of the rings' loop, and on the end of the tune.
test "however the audio is held up, every note is heard, once and in order"
    with Speaker = BalkySpeaker { at_first: each(0, 12, 22), pattern: each(1..16) } {
  set_time_limit(2m)
  (label, expected) = each(
    ("Play the rings", "{first_loop} 5 11"),
    ("Low notes", "5 3 4 5 4 5 5 5 3"),
    ("Hear the tune", "5 4 3 4 5 5 5 5 4 3 4 5 5 5 5 11 11"),
  )

  tab = open_tab("/")
  tab.set_frame_rate(4)
  tab.click(label)
  wait(10s)
  heard = Speaker.play.calls.filter(call => call.result == true)
  expect heard.map(call => "{call.args.tone.bar}").join(" ").starts_with(expected)
}

const stroke_marks = ".is-struck, .is-down, .playhead, .cursor"

fn lit_bar(tab: BrowserTab) -> Text { tab.texts(css(".key.is-struck")).join("") }

fn style_of(tab: BrowserTab, mark: Str) -> Text { tab.attribute(css(mark), "style") else "" }

test "every mark of a stroke waits for the speakers' delay, and the sound doesn't"
    with Speaker = SilentSpeaker { delay: 230ms } {
  tab = open_tab("/")
  tab.click("Play the rings")
  wait(309ms)
  expect tab.count(css(stroke_marks)) == 0 and bars(0, tone_count()) == "5 11 11"
  wait(1ms)
  for pulse, bar in [5, 11, 11, 9, 10, 9, 3, 11] {
    player = if pulse % 2 == 0 { "outer" } else { "inner" }
    expect lit_bar(tab) == "{bar}" and tab.texts(css(".{player} .note.is-struck")) == ["{bar}"]
    expect style_of(tab, ".{player}.is-down").contains(" {32 * bar - 8}px ")
    expect style_of(tab, ".playhead").contains(" {15 * pulse}deg")
    expect tab.count(css(".heard.is-struck")) == if bar < 6 { 1 } else { 0 }
    wait(115ms)
  }

  expect gaps(0, 9).all(gap => gap == 115)
}

test "the cursor follows the tune to its end, though the rings have set out by then"
    with Speaker = SilentSpeaker { delay: 2s } {
  tab = open_tab("/?puzzle=2")
  tab.click("Hear the tune")
  wait(2079ms)
  expect tab.count(css(stroke_marks)) == 0
  wait(1ms)
  var places = List<F64>()
  for note in "3.45..4.32..1.23..".repeat(2).chars {
    expect lit_bar(tab) == "{note}".replace(".", "") and tab.count(css(".playhead")) == 0
    places.push(
      tab.attribute(css(".cursor"), "x")?.to_float() else panic("the cursor has no place")
    )
    wait(115ms)
  }

  expect places[0] == 0.0 and places[17] == 376.0 and places[18..] == places[..18].sorted()
}

test "no earlier stroke lights up after a pause or a change of puzzle"
    with Speaker = SilentSpeaker { delay: 230ms } {
  tab = open_tab("/")
  key = each("p", "t")
  tab.press(key)
  wait(each(250ms, 500ms))
  is_pause = each(true, false)
  if is_pause {
    tab.press(key)
  } else {
    tab.click("Puzzles")
    tab.click("Skipping Stones")
  }

  // The new puzzle's own first note is heard after 310 ms.
  always(() => tab.count(css(stroke_marks)) == 0, () => wait(if is_pause { 1s } else { 309ms }))
}

test "playing again straight after a pause doesn't bring back the strokes before it"
    with Speaker = SilentSpeaker { delay: 230ms } {
  tab = open_tab("/")
  tab.press("p")
  wait(250ms)
  for _ in 0..2 { tab.press("p") }
  always(() => tab.count(css(stroke_marks)) == 0, () => wait(309ms))
  wait(1ms)
  expect lit_bar(tab) == "5"
}

test "a bar struck by hand, a move, the tally and a win don't wait for the speakers"
    with Speaker = SilentSpeaker { delay: 230ms } {
  tab = open_tab("/")
  tab.press_in("Bar 3", "enter")
  expect lit_bar(tab) == "3"
  for _ in 0..2 { tab.press("p") }
  solve_first_puzzle(tab)
  for text in ["1 move · par 1", "7 of 7 notes in place", "There it is."] {
    expect tab.is_visible(text)
  }
}

test "a stroke that's on its way during a move lights the note that was played"
    with Speaker = SilentSpeaker { delay: 230ms } {
  tab = open_tab("/")
  tab.press("p")
  wait(300ms)
  make_move(tab, each(Move.turn(:outer, 1), Move.reverse(0), Move.trade(0, 5)))
  wait(10ms)
  for pulse in 0..6 {
    bar = tones(pulse, 1)[0].bar
    expect lit_bar(tab) == "{bar}" and tab.texts(css(".note.is-struck")) == ["{bar}"]
    expect style_of(tab, ".is-down").contains(" {32 * bar - 8}px ")
    expect tab.count(css(".heard.is-struck")) == if bar < 6 { 1 } else { 0 }
    wait(115ms)
  }
}
