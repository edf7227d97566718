// One try at a puzzle: the rings as they are now, and the moves that led there.
import ./layout { moved, replayed }
import ./rings { Move, Rings }

pub type Attempt { start: Rings, pub readonly rings: Rings, pub readonly moves: List<Move> = [] }
  // The moves that are counted lead to the rings that are shown, so none of them is free.
  claim @rings.layout() == replayed(@start.layout(), @moves)

pub fn Attempt.new(take start: Rings) -> Attempt {
  claim result.start == start and result.moves.is_empty()

  Attempt { start, rings: start }
}

pub fn Attempt.start_over(edit self) { self = Attempt(@start) }

// Turning one ring counts as a single move, however many steps it's done in, and as none if the
// ring ends up where it was.
pub fn Attempt.play(edit self, move: Move) {
  claim @start == old @start and @rings.layout() == moved((old @rings).layout(), move)
  claim @moves.size <= old @moves.size + 1

  @rings.apply(move)
  :turn(player, steps) = move else {
    @moves.push(move)
    return
  }

  var total = steps
  if @moves.last() is some(:turn(last_player, last_steps)) and last_player == player {
    total += last_steps
    _ = @moves.pop()
    proof layout.turns_add_up(replayed(@start.layout(), @moves), player, last_steps, steps)
  }

  proof layout.whole_turn_is_none(replayed(@start.layout(), @moves), :turn(player, total))
  if total % @rings.beats() != 0 { @moves.push(:turn(player, total)) }
}
