import ./geometry { polar }

// Each ring has four fragments of three notes, so a step is 30 degrees. The first outer fragment
// runs from -15 to 75 degrees, and the first inner one from 0 to 90.
fn sample() -> Rings { Rings.cut(List.filled(24, 1), 3) }

fn dragged(path: [(F64, F64)]) -> Move? {
  var gesture = Gesture(0, polar(path[0].0, path[0].1))
  for (angle, radius) in path { gesture.follow(sample(), polar(angle, radius)) }

  gesture.move(sample())
}

test "going round turns the ring to the nearest step" {
  expect dragged([(30.0, 305.0), (44.0, 305.0)]) is none
  expect dragged([(30.0, 305.0), (46.0, 305.0)]) == some(:turn(:outer, 1))
  expect dragged([(30.0, 305.0), (330.0, 305.0)]) == some(:turn(:outer, -2))
  expect dragged([(30.0, 305.0), (150.0, 305.0), (240.0, 305.0)]) == some(:turn(:outer, 7))
}

test "a whole circle is no move" {
  expect dragged([(30.0, 305.0), (150.0, 305.0), (270.0, 305.0), (30.0, 305.0)]) is none
}

test "a turn that drifts over the other ring is still a turn" {
  expect dragged([(30.0, 305.0), (70.0, 290.0), (120.0, 212.0)]) == some(:turn(:outer, 3))
  expect dragged([(30.0, 264.0), (50.0, 250.0)]) == some(:turn(:outer, 1))
}

test "going across trades with the fragment that's under the pointer" {
  expect dragged([(30.0, 305.0), (30.0, 212.0)]) == some(:trade(0, 4))
  expect dragged([(30.0, 305.0), (30.0, 212.0), (91.0, 212.0)]) == some(:trade(0, 5))
  expect dragged([(30.0, 305.0), (30.0, 212.0), (359.0, 212.0)]) == some(:trade(0, 7))
}

test "a fragment that's dropped on its own ring, or on neither, goes back" {
  expect dragged([(30.0, 305.0), (30.0, 212.0), (120.0, each(0.0, 100.0, 305.0, 500.0))]) is none
}
