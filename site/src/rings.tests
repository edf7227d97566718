// The outer ring is 1 2 3, 4 5 6, and the inner ring is 7 8 9, 10 11 12.
fn sample() -> Rings { Rings.cut([1, 7, 2, 8, 3, 9, 4, 10, 5, 11, 6, 12], 3) }

fn parts(moves: [Move]) -> (List<Int>, List<Int>) {
  rings = sample().after(moves)
  (rings.part(:outer).map(bar => Int(bar)), rings.part(:inner).map(bar => Int(bar)))
}

test "rings that were cut from a loop play that loop" {
  expect sample().strokes().map(it => Int(it.bar)) == [1, 7, 2, 8, 3, 9, 4, 10, 5, 11, 6, 12]
}

test "a turn shifts one part, either way round" {
  expect parts([:turn(:outer, 1)]) == ([6, 1, 2, 3, 4, 5], [7, 8, 9, 10, 11, 12])
  expect parts([:turn(:inner, -2)]) == ([1, 2, 3, 4, 5, 6], [9, 10, 11, 12, 7, 8])
  expect sample().after([:turn(:inner, each(-6, 6, 12))]) == sample()
}

test "a reversal changes one fragment, even across the top of the loop" {
  expect parts([:reverse(2)]) == ([1, 2, 3, 4, 5, 6], [9, 8, 7, 10, 11, 12])
  expect parts([:turn(:outer, 1), :reverse(1)]).0 == [4, 1, 2, 3, 6, 5]
}

test "traded fragments take each other's places, and keep their direction" {
  expect parts([:reverse(0), :trade(0, 3)]) == ([10, 11, 12, 4, 5, 6], [7, 8, 9, 3, 2, 1])
}

test "a trade needs a fragment from each ring" {
  expect sample().allows(:trade(2, 1))
  expect not sample().allows(each(Move.trade(0, 1), :trade(2, 2), :trade(0, 4), :reverse(4)))
}

test "each fragment sounds from the pulse that it's said to start on" (outer: i8, inner: i8) {
  rings = sample().after([:turn(:outer, outer), :turn(:inner, inner), :reverse(1), :trade(1, 2)])
  for seat, fragment in rings.fragments {
    for at, bar in fragment.notes() {
      stroke = rings.strokes()[(rings.first_pulse(seat) + 2 * at) % 12]
      expect stroke == Stroke { player: rings.player_at(seat), bar }
    }
  }
}

test "each note keeps its name, wherever it's moved to" (outer: i8, inner: i8, seat: u8) {
  // Each bar is struck just once, so it tells the notes apart.
  start = Rings.cut([1, 2, 3, 4, 5, 6, 7, 8, 9, 10, 11, 12], 3)
  later =
    start.after([:turn(:outer, outer), :reverse(seat % 4), :trade(1, 2), :turn(:inner, inner)])
  for pulse, stroke in later.strokes() {
    for first in 0..12 {
      expect (later.note_on(pulse) == start.note_on(first)) == (stroke.bar == first + 1)
    }
  }
}
