// The lemmas that puzzle.stet and attempt.stet use.
part of layout

// From wherever some moves lead, it's still possible to get to all the same places.
pub proof fn moves_can_be_undone(from: Layout, moves: [Move], goal: Layout) {
  require from.has_turns_in_range() and can_reach(from, goal)
  claim can_reach(replayed(from, moves), goal)

  last = moves.last() else return
  earlier = moves[..moves.size - 1]
  moves_can_be_undone(from, earlier, goal)
  before = replayed(from, earlier)
  back = opposite(last, before.beats())
  opposite_undoes(before, last)
  prove every route: Route {
    if replayed(before, route.moves) == goal { can_reach(moved(before, last), goal) }
  } by {
    replays_first(moved(before, last), back, route.moves)

    // The new route takes the last move back, and then follows the old one.
    reaches_by(moved(before, last), Route { moves: [back] + route.moves })
  }
}

pub proof fn reaches_itself(from: Layout) {
  claim can_reach(from, from)

  reaches_by(from, Route { moves: [] })
}

proof fn reaches_by(from: Layout, route: Route) {
  claim can_reach(from, replayed(from, route.moves))
}

spec fn opposite(move: Move, beats: Int) -> Move {
  require 0 < beats <= Int.max_value()

  if move is :turn(player, steps) { :turn(player, -steps.floor_mod(beats)) } else { move }
}

proof fn opposite_undoes(from: Layout, move: Move) {
  require from.has_turns_in_range()
  claim moved(moved(from, move), opposite(move, from.beats())) == from

  if move is :turn(_, steps) {
    turns_back(from.outer_turn, steps, from.beats())
    turns_back(from.inner_turn, steps, from.beats())
  }
}

proof fn turns_back(turn: Int, steps: Int, beats: Int) {
  require 0 <= turn < beats
  claim ((turn + steps).floor_mod(beats) - steps.floor_mod(beats)).floor_mod(beats) == turn
}

proof fn replays_first(from: Layout, first: Move, rest: [Move]) {
  claim replayed(from, [first] + rest) == replayed(moved(from, first), rest)

  if rest.size > 0 { replays_first(from, first, rest[..rest.size - 1]) }
}

// Two turns of one ring come to the same as one.
pub proof fn turns_add_up(from: Layout, player: Player, first: Int, second: Int) {
  require from.has_turns_in_range() and Int.min_value() <= first <= Int.max_value()
  require Int.min_value() <= second <= Int.max_value()
    and Int.min_value() <= first + second <= Int.max_value()
  claim moved(moved(from, :turn(player, first)), :turn(player, second))
    == moved(from, :turn(player, first + second))

  steps_add_up(from.outer_turn + first, second, from.beats())
  steps_add_up(from.inner_turn + first, second, from.beats())
}

proof fn steps_add_up(turn: Int, steps: Int, beats: Int) {
  require beats > 0
  claim (turn.floor_mod(beats) + steps).floor_mod(beats) == (turn + steps).floor_mod(beats)
}

pub proof fn whole_turn_is_none(from: Layout, move: Move) {
  require from.has_turns_in_range()
  claim if move is :turn(_, steps) and steps % from.beats() == 0 { moved(from, move) == from }
}
