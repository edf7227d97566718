test "slow playing sets the players apart" {
  outer = tone_of(Stroke { player: :outer, bar: 3 }, 0.0)
  inner = tone_of(Stroke { player: :inner, bar: 3 }, 0.0)
  expect outer.pan < -0.5 and inner.pan > 0.5 and outer.softness != inner.softness
}

test "at full speed a bar sounds the same whoever strikes it" (stroke: Stroke) {
  expect tone_of(stroke, 1.0) == Tone { bar: stroke.bar }
}

expect pulse_time(0.0) == 380ms and pulse_time(1.0) == 115ms
