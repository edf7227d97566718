// The sound of a wooden bar, worked out a sample at a time.
import math { tau }
import random
import ./music { Bar }

// The scale is pentatonic, so any two bars sound well together. It starts on the A below middle C.
const lowest_frequency = 220.0
const semitones = [0, 2, 5, 7, 9]

pub fn frequency(bar: Bar) -> F64 {
  (octave, degree) = ((bar - 1) / 5, (bar - 1) % 5)
  lowest_frequency * (2.0).pow(F64(octave) + F64(semitones[degree]) / 12.0)
}

// One of the ways in which a bar vibrates. Each number is relative to the bar's lowest one.
data Overtone { ratio: F64, strength: F64, lifetime: F64 }

const overtones = [
  Overtone { ratio: 1.0, strength: 1.0, lifetime: 1.0 },
  // Small speakers barely play the lowest bars, and the ear gets their pitch from this octave.
  Overtone { ratio: 2.0, strength: 0.22, lifetime: 0.7 },
  Overtone { ratio: 3.98, strength: 0.3, lifetime: 0.25 },
  Overtone { ratio: 9.2, strength: 0.08, lifetime: 0.08 },
]

// One stroke. As on a real instrument, a longer bar rings for longer, and that helps the low notes
// to join up.
pub fn struck_bar(bar: Bar, sample_rate: F64) -> List<F32> {
  pitch = frequency(bar)
  depth = lowest_frequency / pitch
  lifetime = 0.21 * depth.pow(0.8)
  var noise = random.new(bar)
  List.filled_by(sample_count(7.0 * lifetime, sample_rate), index => {
    time = F64(index) / sample_rate
    ringing = overtones.sum(it => {
      it.strength * (tau * pitch * it.ratio * time).sin() * (-time / (lifetime * it.lifetime)).exp()
    })

    knock = 0.35 * (2.0 * noise.float() - 1.0) * (-time / 0.003).exp()
    attack = min(time / 0.0015, 1.0)
    F32(0.42 * depth.pow(0.55) * attack * (ringing + knock))
  })
}

// The echo of a small courtyard, as noise that dies away. Each ear has its own seed.
pub fn echo(seed: Int, sample_rate: F64) -> List<F32> {
  var noise = random.new(seed), level = 0.0
  List.filled_by(sample_count(1.1, sample_rate), index => {
    level += 0.3 * (2.0 * noise.float() - 1.0 - level)
    F32(level * (-F64(index) / sample_rate / 0.17).exp())
  })
}

fn sample_count(seconds: F64, sample_rate: F64) -> Size {
  (seconds * sample_rate).to_int_clamped(1, 1_000_000)
}
