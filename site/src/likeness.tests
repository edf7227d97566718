import ./puzzle

fn likeness(played: Str, tune: Str) -> Likeness {
  Likeness(puzzle.fill_rests(music.read_tune(played), [9], 1).strokes(), music.read_tune(tune))
}

test "the tune is laid where most of it is sounding" {
  near = likeness(".4.1..2.", "1..2.3..")
  expect (near.start, near.found_count(), near.note_count()) == (3, 2, 3)
  expect near.wanted == music.read_tune("3..1..2.")
  expect near.is_in_place(near.pulse_of(3)) and not near.is_in_place(near.pulse_of(5))
}

test "a rest that matches isn't a note in place" {
  expect likeness("4...", "1..2").found_count() == 0
}

test "every note is in place just when the tune is produced" (seat: u8, steps: i8, outer: i8) {
  tune = music.read_tune("1..2.3..45..")
  answer = puzzle.fill_rests(tune, [9, 6], 2)
  strokes = answer.after([:reverse(seat % 6), :turn(:inner, steps), :turn(:outer, outer)]).strokes()
  expect (Likeness(strokes, tune).found_count() == 5) == music.produces(strokes, tune)
}
