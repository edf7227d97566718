fn start() -> Rings { Rings.cut([1, 7, 2, 8, 3, 9, 4, 10], 2) }

fn played(moves: [Move]) -> Attempt {
  var attempt = Attempt(start())
  for move in moves { attempt.play(move) }

  attempt
}

test "steps of one ring add up to one move" {
  expect played([:turn(:outer, 1), :turn(:outer, 2)]).moves == [:turn(:outer, 3)]
  expect played([:turn(:outer, 1), :turn(:inner, 1)]).moves.size == 2
  expect played([:turn(:outer, 1), :reverse(0), :turn(:outer, 1)]).moves.size == 3
}

test "turning a ring back, or all the way round, is no move" {
  expect played([:turn(:inner, 1), :turn(:inner, each(-1, 3))]).moves.is_empty()
}

test "the moves that are counted lead to the rings that are shown" (moves: List<(u8, i8)>) {
  attempt = played(moves.map(((kind, amount)) => match kind % 4 {
    0 => Move.turn(:outer, amount)
    1 => Move.turn(:inner, amount)
    2 => Move.reverse(Int(amount).floor_mod(4))
    else => Move.trade(Int(amount).floor_mod(2), 3)
  }))

  expect start().after(attempt.moves) == attempt.rings
}
