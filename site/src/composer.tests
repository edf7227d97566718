import codec
import sha256
import ./samples { route_of }

test "the first twelve numbers are the songbook's" {
  expect song(1).title == "Little Lamb" and song(12).title == "The King’s Xylophone"
}

test "a number always gives the same puzzle, and the next gives another" {
  expect song(13) == song(13) and song(13).puzzle.tune != song(14).puzzle.tune
}

test "a number's title can be had without composing its song" {
  number = each(1, 12, 13, 14, 500, 7000, 99_999)
  expect title_of(number) == song(number).title
}

test "a composed puzzle begins unsolved, and takes from three to five moves" (offset: u16) {
  set_time_limit(120s)
  composed = song(13 + Int(offset)).puzzle
  route = route_of(composed.start, composed.tune)
  expect not music.produces(composed.start.strokes(), composed.tune)
  expect music.produces(composed.start.after(route).strokes(), composed.tune)
  expect 3 <= route.size <= 5
}

// All that a player is given: the title, the tune, and the fragments as they're first played.
fn handout(number: Number) -> Text {
  Song { title, puzzle: given, .. } = song(number)
  tune = given.tune.map(note => note.map(bar => "{bar}") else ".").join("")
  strokes = given.start.strokes().map(stroke => "{stroke.bar}").join(" ")
  turns = "{given.start.turn_of(:outer)} and {given.start.turn_of(:inner)}"
  "{title}: {tune} in {strokes}, by {given.start.fragment_size}s, turned {turns}"
}

// People share addresses, and wins are saved by number. So if one of these tests fails, mend the
// composer and leave the expected values alone. A new kind of puzzle needs new numbers.
test handout {
  13    => "Egrets by the Shore: 45..4.34..5..4..32..3.43..4..3.. in 3 3 4 9 11 10 4 2 10 12 5 10 9 3 12 10 10 5 4 10 9 9 12 4 12 3 10 11 4 3 10 4, by 4s, turned 0 and 8"
  500   => "Swallows on the Hill: 1.2..3..2.4.5...3.1..2..3.2.3... in 1 12 2 11 12 9 9 12 2 12 4 11 5 1 11 3 11 9 9 12 2 11 11 9 3 9 2 12 3 3 9 9, by 4s, turned 0 and 12"
  99999 => "Swallows by the Shore: 4..54..5....4..54..3.... in 4 9 9 4 4 12 12 12 11 9 9 9 3 4 11 11 11 9 5 9 9 5 5 9, by 4s, turned 0 and 3"
}

fn fingerprint(numbers: [Number]) -> Text {
  codec.hex(sha256.sha256(numbers.map(handout).join("\n")))[..16]
}

test "the first 200 addresses, and one in each thousand, still open the puzzles that they did" {
  set_time_limit(120s)
  expect fingerprint(List.filled_by(200, i => i + 1)) == "425d3d130ecac6b1"
  expect fingerprint(List.filled_by(100, i => 1000 * i + 999)) == "d27b56715018fd2f"
}
