test "the first twelve numbers are the songbook's" {
  expect song(1).title == "Little Lamb" and song(12).title == "The King’s Xylophone"
}

test "a number always gives the same puzzle, and the next gives another" {
  expect song(13) == song(13) and song(13).puzzle.tune != song(14).puzzle.tune
}

test "a composed puzzle begins unsolved, and takes from three to five moves" (offset: u16) {
  set_time_limit(120s)
  composed = song(13 + Int(offset)).puzzle
  route = solver.shortest_route(composed.start, composed.tune) else panic("there's no route")
  expect not music.produces(composed.start.strokes(), composed.tune)
  expect music.produces(composed.start.after(route).strokes(), composed.tune)
  expect 3 <= route.size <= 5
}
