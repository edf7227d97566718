const rate = 24000.0

// How much of one frequency there is in a sound.
fn strength_at(samples: [F32], pitch: F64) -> F64 {
  var along = 0.0, across = 0.0
  for index, sample in samples {
    along += F64(sample) * (tau * pitch * F64(index) / rate).cos()
    across += F64(sample) * (tau * pitch * F64(index) / rate).sin()
  }

  along.hypot(across)
}

test "the bars are tuned to A, B, D, E and F sharp" {
  pitches = List.filled_by(12, i => frequency(i + 1).to_fixed(0))
  expect pitches.join(" ") == "220 247 294 330 370 440 494 587 659 740 880 988"
}

test "each bar sounds its own pitch far more than its neighbors' or its octave" {
  bar = each(1..=12)
  samples = struck_bar(bar, rate)
  other = frequency(bar) * each(0.89, 1.12, 2.0)
  expect strength_at(samples, frequency(bar)) > 4.0 * strength_at(samples, other)
}

test "a stroke can be heard, doesn't clip, and has no click at either end" {
  levels = struck_bar(each(1..=12), rate).map(sample => F64(sample).abs())
  expect levels.any(level => level > 0.15) and levels.all(level => level < 0.7)
  expect levels[0] == 0.0 and levels[levels.size - 1] < 0.001
}
