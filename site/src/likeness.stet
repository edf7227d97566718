// How near the low notes have come to the tune, for showing progress. It doesn't decide a win.
import ./music { Bar, Stroke, Tune }

// `heard` and `wanted` go by the loop's pulses, and the tune's first pulse falls on `start`.
pub data Likeness { start: Size, heard: Tune, wanted: Tune }

// Lays the tune over the loop wherever most of its notes are sounding.
pub fn Likeness.new(strokes: [Stroke], tune: [Bar?]) -> Likeness {
  require strokes.size == tune.size

  heard = music.hidden_tune(strokes)
  placings = List.filled_by(tune.size, start => {
    wanted = List.filled_by(tune.size, pulse => tune[(pulse - start).floor_mod(tune.size)])
    Likeness { start, heard, wanted }
  })

  placings.min_by(placing => placing.missing_count()) else panic("a tune has at least one pulse")
}

pub fn Likeness.is_in_place(self, pulse: Size) -> Bool {
  @wanted[pulse] is not none and @heard[pulse] == @wanted[pulse]
}

// The loop's pulse on which this pulse of the tune falls.
pub fn Likeness.pulse_of(self, tune_pulse: Size) -> Size { (@start + tune_pulse) % @wanted.size }

pub fn Likeness.note_count(self) -> Int { @wanted.count(note => note is not none) }

pub fn Likeness.found_count(self) -> Int {
  var found = 0
  for pulse in 0..@wanted.size {
    if @is_in_place(pulse) { found += 1 }
  }

  found
}

fn Likeness.missing_count(self) -> Int { @note_count() - @found_count() }
