// A hint is the first move of a shortest route from the rings as they stand.
import ./music { Bar }
import ./rings { Move, Rings }
import ./solver

pub fn next_move(rings: Rings, tune: [Bar?]) -> Move? {
  solver.shortest_route(rings, tune)?.first()
}

// A hint to turn counts down as the ring is turned. Any other move uses the hint up.
pub fn left_after(hint: Move, move: Move, rings: Rings) -> Move? {
  (:turn(player, wanted), :turn(turned, steps)) = (hint, move) else return none
  beats = rings.beats()
  clockwise = (wanted - steps).floor_mod(beats)
  if turned != player or clockwise == 0 { return none }
  :turn(player, if 2 * clockwise <= beats { clockwise } else { clockwise - beats })
}

// Whether the hint would move the fragment in this seat.
pub fn points_at(hint: Move, seat: Size, rings: Rings) -> Bool {
  match hint {
    :turn(player, _) => rings.player_at(seat) == player
    :reverse(hinted) => seat == hinted
    :trade(a, b) => seat == a or seat == b
  }
}
