fn scrambled(notes: Str, scramble: [Move]) -> Puzzle? {
  tune = music.read_tune(notes)
  Puzzle(tune, fill_rests(tune, [9, 10, 11], 2), scramble)
}

test "a tune's rests are filled from the descant" {
  rings = fill_rests(music.read_tune("1..2.3.."), [9, 10, 11], 2)
  expect rings.strokes().map(stroke => Int(stroke.bar)) == [1, 10, 11, 2, 10, 3, 9, 10]
}

test "a scramble that hides the tune makes a puzzle" {
  made = scrambled("1..2.3..", [:turn(:outer, 1)]) else panic("it was refused")
  expect music.hidden_tune(made.start.strokes()) == music.read_tune("..12.3..")
}

test "a scramble that leaves the tune sounding, from any pulse, is refused" {
  expect scrambled("1..2.3..", []) is none
  expect scrambled("1..2.3..", [:turn(:outer, 1), :turn(:inner, 1)]) is none

  // This fragment has only high notes.
  expect scrambled("1..2.3..", [:reverse(1)]) is none
}

test "a tune that one player has alone is refused" {
  expect scrambled(each("1.2.3...", ".1.2.3.."), [:trade(0, 2)]) is none
}
