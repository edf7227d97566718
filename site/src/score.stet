// How a stroke should sound. A `pace` runs from 0, which is slow, to 1, which is full speed.
import ./music { Bar, Stroke }

// `pan` runs from -1 on the left to 1 on the right, and `softness` from a hard mallet at 0 to 1.
pub data Tone { bar: Bar, pan: F64 = 0.0, softness: F64 = 0.0, octaves_up: Int = 0 }

// Which strokes are let through.
pub table Focus | label: Str {
  both          | "Both"
  outer         | "Outer"
  inner         | "Inner"
  low_notes     | "Low notes"
}

pub fn Focus.includes(self, stroke: Stroke) -> Bool {
  match self {
    :both => true
    :outer => stroke.player == :outer
    :inner => stroke.player == :inner
    :low_notes => music.is_low(stroke.bar)
  }
}

// Full speed is about 520 strokes a minute, at which the ear can't follow the leaps between
// registers, and joins up the notes of each instead.
pub fn pulse_time(pace: F64) -> Duration {
  Duration.from_ms((380.0 * (115.0 / 380.0).pow(pace)).round().to_int_clamped(115, 380))
}

// Slow playing puts one player on each side, with different mallets. At full speed nothing tells
// them apart, and the low notes get no special treatment, so the third voice is the ear's own work.
pub fn tone_of(stroke: Stroke, pace: F64) -> Tone {
  apart = 1.0 - pace
  match stroke.player {
    :outer => Tone { bar: stroke.bar, pan: -0.85 * apart }
    :inner => Tone { bar: stroke.bar, pan: 0.85 * apart, softness: apart }
  }
}
