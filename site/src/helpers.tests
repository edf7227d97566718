// What the page tests do and read. See also samples.tests, and listening.tests for the sound.
import test_tabs { BrowserTab, css, open_blank_tab, wait }
import ./music
import ./recipe { Recipe }
import ./rings { Move }
import ./samples { lamb, route_of }

// ---- Opening the page ----

pub type Pointer = mouse | finger

// A finger needs a touch screen, which has to be there before the page loads.
pub fn open_for(pointer: Pointer, address: Str, width: Int? = none) -> BrowserTab {
  tab = open_blank_tab()
  if pointer == :finger { tab.add_touch_screen() }
  if width is some(pixels) { tab.resize(pixels, 700) }
  tab.visit(address)
  tab
}

// Opens the page in a browser that already holds these texts, by their names in its storage.
pub fn open_with_saved(address: Str, saved: [(Str, Str)]) -> BrowserTab {
  tab = open_blank_tab()
  for (name, text) in saved { tab.store(:local, "third-melody.{name}", text) }

  tab.visit(address)
  tab
}

// ---- What's saved ----

// The wins, as the browser has them.
pub fn saved_wins(tab: BrowserTab) -> Text? { tab.stored(:local, "third-melody.progress") }

pub fn all_that_is_saved(tab: BrowserTab) -> List<(Text, Text?)> {
  tab.stored_keys(:local).sorted().map(key => (key, tab.stored(:local, key)))
}

// What's saved once each of these puzzles has been won without a star.
pub fn wins_of(numbers: [Int]) -> Text {
  "\{\"medals\":[{numbers.map(number => "[{number},\"found\"]").join(",")}]}"
}

// ---- Reading the puzzle ----

pub fn heading(tab: BrowserTab) -> Text { tab.texts(css(".intro h2")).join("") }

// The tune to find, with a dot for each rest.
pub fn tune_to_find(tab: BrowserTab) -> Text {
  tab.name_of(css(".roll")).replace("Bars ", "").replace("rest", ".").replace(", ", "")
}

pub fn prompt(tab: BrowserTab) -> Text { tab.texts(css(".prompt p")).join("") }

pub fn moves_line(tab: BrowserTab) -> Text { tab.texts(css(".move-bar p")).join("") }

// What the page calls the fragment in a seat.
pub fn fragment_in(seat: Size, per_ring: Size) -> Text {
  if seat < per_ring { "Outer fragment {seat + 1}" } else { "Inner fragment {seat - per_ring + 1}" }
}

// The bars of one fragment, in the order that they're played.
pub fn notes_of(tab: BrowserTab, fragment: Str) -> Text {
  (tab.attribute(fragment, "aria-description") else "").replace("Bars ", "")
}

// Each bar on the rings, and where it's drawn.
pub fn rings_shown(tab: BrowserTab) -> (List<Text>, List<Text?>) {
  wait(2s)
  places = ["Outer", "Inner"].map(ring => {
    tab.attribute(css("[aria-label='{ring} fragment 1'] .tray"), "d")
  })

  (tab.texts(css("#wheel .note")), places)
}

// The low notes in the middle of the wheel, from the top of the loop. Its line has 16 points to
// each.
pub fn low_notes(tab: BrowserTab) -> Text {
  line = tab.attribute(css(".third-voice .line"), "d") else ""
  line.split('L').list().chunks(16).map(points => bar_at(points[0])).join("")
}

// The bars of one kind of dot in the middle. This asks for each in turn, so it's slower.
pub fn dots(tab: BrowserTab, kind: Str, only: Str = "") -> Text {
  var bars = ""
  for place in 1..=tab.count(css(".third-voice {kind}")) {
    dot = css(".third-voice {kind}{only}:nth-child({place})")
    if only != "" and tab.count(dot) == 0 { continue }
    transform = tab.attribute(dot, "transform") else ""
    bars.add(bar_at(transform.replace("translate(", "").replace(")", "")))
  }

  bars
}

// Reads a bar from how far out its point is.
fn bar_at(point: Str) -> Text {
  [x, y] =
    point.words().list().filter_map(word => word.to_float()) else panic("{point} is no point")
  line = [88.0, 105.0, 122.0, 139.0, 156.0].find(x.hypot(y).round())
  "{1 + (line else panic("{point} is off the stave"))}"
}

// ---- Playing it ----

// Makes a move from the keyboard.
pub fn make_move(tab: BrowserTab, move: Move) {
  per_ring = tab.count(css(".fragment.outer"))
  match move {
    :turn(player, steps) => {
      direction = if steps > 0 { "clockwise" } else { "counterclockwise" }
      for _ in 0..steps.abs() {
        tab.press_in("Turn the {player.name} ring {direction}", "enter")
      }
    }
    :reverse(seat) => for _ in 0..2 { tab.press_in(fragment_in(seat, per_ring), "enter") }
    :trade(a, b) => for seat in [a, b] { tab.press_in(fragment_in(seat, per_ring), "enter") }
  }
}

// Does just what the hint's words say.
pub fn follow_hint(tab: BrowserTab) {
  tab.click("Hint")
  advice = prompt(tab).replace(".", "")
  glowing = tab.count(css(".is-hinted"))
  match advice.words().list() {
    ["Turn", _, ring, _, steps, _, direction] => {
      for _ in 0..(steps.to_int() else 0) { tab.click("Turn the {ring} ring {direction}") }
    }
    ["Reverse", _, _, _, ring, _, number] if glowing == 1 => {
      name = "{if ring == "outer" { "Outer" } else { "Inner" }} fragment {number}"
      expect (tab.attribute(name, "class") else "").contains("is-hinted")
      for _ in 0..2 { tab.press_in(name, "enter") }
    }
    ["Trade", _, _, _, "outer", _, outer, _, "inner", _, inner] if glowing == 2 => {
      tab.press_in("Outer fragment {outer}", "enter")
      tab.press_in("Inner fragment {inner}", "enter")
    }
    else => panic("a strange hint: {advice}")
  }
}

pub fn solve_first_puzzle(tab: BrowserTab) {
  for _ in 0..4 { tab.click("Turn the inner ring counterclockwise") }
}

// Solves the handmade puzzle that's open, from its start, in par and with no hint.
pub fn win_handmade(tab: BrowserTab) {
  recipe = Recipe.from_code(tab.address().replace("/?handmade=", "")) else panic("it has no code")
  for move in route_of(recipe.start(), recipe.tune) { make_move(tab, move) }
}

// ---- The list of puzzles ----

pub fn handmade_tiles(tab: BrowserTab) -> List<Text> { tab.texts(css(".handmade .tile")) }

pub fn composed_tiles(tab: BrowserTab) -> List<Text> { tab.texts(css(".composed .tile")) }

// Opens the list to read the handmade tiles, and closes it again.
pub fn peek_at_handmade(tab: BrowserTab) -> List<Text> {
  tab.click("Puzzles")
  tiles = handmade_tiles(tab)
  expect tab.is_visible("Handmade") == not tiles.is_empty()
  tab.click("Close")
  tiles
}

// What the list says of a removal.
pub fn news(tab: BrowserTab) -> Text { tab.texts(css("dialog [role=status]")).join("") }

// The rings have an Undo of their own.
pub fn undo_button() -> Text { css("dialog button", text: "Undo") }

// ---- The editor ----

pub fn open_editor(tab: BrowserTab) {
  tab.click("Puzzles")
  tab.click("Make a puzzle")
}

pub fn note_at(pulse: Int, bar: Int) -> Text {
  "Pulse {pulse + 1}, {if pulse % 2 == 0 { "outer" } else { "inner" }} player, bar {bar}"
}

// Chooses the tune's length, and places its notes.
pub fn write_tune(tab: BrowserTab, notes: Str) {
  tab.click("{notes.size} pulses")
  for pulse, note in music.read_tune(notes) {
    if note is some(bar) { tab.click(note_at(pulse, bar)) }
  }
}

// The notes in the editor, with a dot for each rest.
pub fn drafted(tab: BrowserTab) -> Text {
  List
    .filled_by(tab.count(css(".column")), pulse => {
      placed = tab.texts(css(".column:nth-child({pulse + 1}) [aria-pressed=true]"))
      if placed.is_empty() { "." } else { placed.join("") }
    })
    .join("")
}

pub fn hide_as(tab: BrowserTab, typed: Str, par: Int) {
  tab.type("Title", typed)
  tab.click("Par {par}")
  tab.click("Hide it")
}

// Hides Lamb with each title and par in turn, and returns their addresses.
pub fn hide_lambs(tab: BrowserTab, tries: [(Str, Int)]) -> List<Text> {
  var addresses = List<Text>()
  for (title, par) in tries {
    open_editor(tab)
    if addresses.is_empty() { write_tune(tab, lamb) }
    hide_as(tab, title, par)
    addresses.push(tab.address())
  }

  addresses
}
