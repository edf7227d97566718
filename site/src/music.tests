// The pulses are 1 9 8 2 3 6.
fn duet() -> List<Stroke> { interlock([1, 8, 3], [9, 2, 6]) }

test "the players take turns, and the outer one begins" {
  expect duet().map(stroke => Int(stroke.bar)) == [1, 9, 8, 2, 3, 6]
  expect duet().map(stroke => stroke.player.title[0]) == "OIOIOI".bytes
}

test "the marked bar is left out of the hidden tune, and the bar below it is in" {
  expect hidden_tune(duet()) == read_tune("1..23.")
  expect hidden_tune(interlock([5], [6])) == read_tune("5.")
}

test "the tune may start on any pulse, whichever player has it" {
  expect produces(duet(), read_tune(each("1..23.", "..23.1", ".23.1.", "23.1..", "3.1..2")))
}

test "the same notes in another rhythm or order are another tune" {
  expect not produces(duet(), read_tune(each("1.2.3.", "1..32.", "1.23..")))
}

test "a tune with a note too few, a note too many or another length isn't produced" {
  expect not produces(duet(), read_tune(each("1..2..", "14.23.", "1..23", "1..23.1..23.", "")))
}
