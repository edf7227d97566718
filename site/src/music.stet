// What two xylophonists sound like together, and which tune their low notes make.
import json { Json }

pub const bar_count = 12

// Bars are numbered from the lowest. The marked bar itself doesn't belong to the hidden tune.
pub type Bar = Int where 1 <= it <= bar_count
pub const marked_bar = 6

// Each musician is named for their ring.
pub table Player | title: Str {
  outer          | "Outer"
  inner          | "Inner"
}

pub Player is Json

// The players strike in turn, and the outer one has the top of the loop.
pub fn player_on(pulse: Size) -> Player {
  claim (result == :outer) == (pulse % 2 == 0)

  if pulse % 2 == 0 { :outer } else { :inner }
}

pub data Stroke { player: Player, bar: Bar }

// A tune is a loop with an entry for every pulse, which is none where it rests.
pub type Tune = List<Bar?>

pub fn is_low(bar: Bar) -> Bool { bar < marked_bar }

// Weaves two parts into one loop of strokes, which has a stroke for every pulse.
pub fn interlock(outer: [Bar], inner: [Bar]) -> List<Stroke> {
  require outer.size == inner.size
  claim result.size == 2 * outer.size
  claim every beat in 0..outer.size {
    result[2 * beat] == Stroke { player: :outer, bar: outer[beat] }
      and result[2 * beat + 1] == Stroke { player: :inner, bar: inner[beat] }
  }

  claim alternates(result)

  List.filled_by(2 * outer.size, pulse => {
    match player_on(pulse) {
      :outer => Stroke { player: :outer, bar: outer[pulse / 2] }
      :inner => Stroke { player: :inner, bar: inner[pulse / 2] }
    }
  })
}

// Nobody strikes twice running, even where the loop comes round to its start.
pub spec fn alternates(strokes: [Stroke]) -> Bool {
  (every pulse in 1..strokes.size { strokes[pulse].player != strokes[pulse - 1].player })
    and (strokes.is_empty() or strokes[0].player != strokes[strokes.size - 1].player)
}

pub fn hidden_tune(strokes: [Stroke]) -> Tune {
  claim result.size == strokes.size
  claim every pulse in 0..strokes.size { is_heard_as(strokes[pulse], result[pulse]) }

  strokes.map(stroke => if is_low(stroke.bar) { some(stroke.bar) } else { none })
}

// Whether the strokes' low notes are exactly this tune, starting on any pulse.
pub fn produces(strokes: [Stroke], tune: [Bar?]) -> Bool {
  claim result == hides(strokes, tune)

  if strokes.size != tune.size { return false }
  heard = hidden_tune(strokes)
  for start in 0..tune.size {
    if starts_at(heard, tune, start) { return true }
  }

  false
}

fn starts_at(heard: [Bar?], tune: [Bar?], start: Size) -> Bool {
  for pulse, note in tune {
    if heard[(start + pulse) % tune.size] != note { return false }
  }

  true
}

// The brief's rule, written apart from the code that it judges.
pub spec fn hides(strokes: [Stroke], tune: [Bar?]) -> Bool {
  strokes.size == tune.size and any start in 0..tune.size {
    every pulse in 0..tune.size {
      is_heard_as(strokes[(start + pulse) % tune.size], tune[pulse])
    }
  }
}

spec fn is_heard_as(stroke: Stroke, note: Bar?) -> Bool {
  match note {
    some(bar) => bar == stroke.bar and bar < marked_bar
    none => stroke.bar >= marked_bar
  }
}

pub fn has_note_for(tune: [Bar?], player: Player) -> Bool {
  claim result
    == any pulse in 0..tune.size { player_on(pulse) == player and tune[pulse] is not none }

  for pulse, note in tune {
    if player_on(pulse) == player and note is not none { return true }
  }

  false
}

// Reads a tune such as "5..4..3.", in which a digit is a low bar and a dot is a rest.
pub fn read_tune(text: Str) -> Tune {
  text.bytes.map(symbol => match symbol {
    '.' => none
    '1'..='5' => Bar.of(Int(symbol - '0'))
    else => panic("a tune is written in dots and the digits of the low bars")
  })
}
