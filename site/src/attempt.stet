// One try at a puzzle: the rings as they are now, and the moves that led there.
import ./rings { Move, Rings }

pub type Attempt { pub readonly rings: Rings, pub readonly moves: List<Move> = [] }

pub fn Attempt.new(take start: Rings) -> Attempt { Attempt { rings: start } }

// Turning one ring counts as a single move, however many steps it's done in, and as none if the
// ring ends up where it was.
pub fn Attempt.play(edit self, move: Move) {
  @rings.apply(move)
  :turn(player, steps) = move else {
    @moves.push(move)
    return
  }

  var total = steps
  if @moves.last() is some(:turn(last_player, last_steps)) and last_player == player {
    total += last_steps
    _ = @moves.pop()
  }

  if total % @rings.beats() != 0 { @moves.push(:turn(player, total)) }
}
