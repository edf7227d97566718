// What the moves mean, written apart from the code that makes them. Only proofs use this file.
import ./music { Player }
import ./rings { Fragment, Move }

// All that there is to an arrangement of the rings.
pub spec data Layout {
  fragments: List<Fragment>,
  fragment_size: Int,
  outer_turn: Int,
  inner_turn: Int,
}

spec fn Layout.beats(self) -> Int { @fragments.size / 2 * @fragment_size }

// A trade takes one fragment from each ring.
pub spec fn is_legal(move: Move, seats: Int) -> Bool {
  match move {
    :turn(_, _) => true
    :reverse(seat) => seat < seats
    :trade(a, b) => a < seats / 2 <= b < seats or b < seats / 2 <= a < seats
  }
}

// A move changes what it names and nothing else, and one that isn't legal changes nothing.
pub spec fn moved(from: Layout, move: Move) -> Layout {
  claim result.fragments.size == from.fragments.size and result.fragment_size == from.fragment_size

  beats = from.beats()
  if beats <= 0 or not is_legal(move, from.fragments.size) { return from }
  match move {
    :turn(:outer, steps) => Layout {
      ..from,
      outer_turn: (from.outer_turn + steps).floor_mod(beats),
    }
    :turn(:inner, steps) => Layout {
      ..from,
      inner_turn: (from.inner_turn + steps).floor_mod(beats),
    }
    :reverse(seat) => {
      fragment = from.fragments[seat]
      flipped = Fragment { ..fragment, is_reversed: not fragment.is_reversed }
      Layout { ..from, fragments: from.fragments.with_item_at(seat, flipped) }
    }
    :trade(a, b) => Layout { ..from, fragments: from.fragments.swapped(a, b) }
  }
}

pub spec fn replayed(from: Layout, moves: [Move]) -> Layout {
  claim result.fragments.size == from.fragments.size and result.fragment_size == from.fragment_size
  claim if from.has_turns_in_range() { result.has_turns_in_range() }

  last = moves.last() else return from
  moved(replayed(from, moves[..moves.size - 1]), last)
}

// A proof's own list, which has no limit on its size.
spec data Route { moves: List<Move> }

pub spec fn can_reach(from: Layout, goal: Layout) -> Bool {
  any route: Route { replayed(from, route.moves) == goal }
}

spec fn Layout.has_turns_in_range(self) -> Bool {
  0 <= @outer_turn < @beats() and 0 <= @inner_turn < @beats() and @beats() <= Int.max_value()
}

// From wherever some moves lead, it's still possible to get to all the same places.
pub proof fn moves_can_be_undone(from: Layout, moves: [Move], goal: Layout) {
  require from.has_turns_in_range() and can_reach(from, goal)
  claim can_reach(replayed(from, moves), goal)

  last = moves.last() else return
  earlier = moves[..moves.size - 1]
  moves_can_be_undone(from, earlier, goal)
  before = replayed(from, earlier)
  back = opposite(last, before.beats())
  opposite_undoes(before, last)
  prove every route: Route {
    if replayed(before, route.moves) == goal { can_reach(moved(before, last), goal) }
  } by {
    replays_first(moved(before, last), back, route.moves)
    reaches_by(moved(before, last), Route { moves: [back] + route.moves })
  }
}

pub proof fn reaches_itself(from: Layout) {
  claim can_reach(from, from)

  reaches_by(from, Route { moves: [] })
}

proof fn reaches_by(from: Layout, route: Route) {
  claim can_reach(from, replayed(from, route.moves))
}

spec fn opposite(move: Move, beats: Int) -> Move {
  require 0 < beats <= Int.max_value()

  if move is :turn(player, steps) { :turn(player, -steps.floor_mod(beats)) } else { move }
}

proof fn opposite_undoes(from: Layout, move: Move) {
  require from.has_turns_in_range()
  claim moved(moved(from, move), opposite(move, from.beats())) == from

  if move is :turn(_, steps) {
    turns_back(from.outer_turn, steps, from.beats())
    turns_back(from.inner_turn, steps, from.beats())
  }
}

proof fn turns_back(turn: Int, steps: Int, beats: Int) {
  require 0 <= turn < beats
  claim ((turn + steps).floor_mod(beats) - steps.floor_mod(beats)).floor_mod(beats) == turn
}

proof fn replays_first(from: Layout, first: Move, rest: [Move]) {
  claim replayed(from, [first] + rest) == replayed(moved(from, first), rest)

  if rest.size > 0 { replays_first(from, first, rest[..rest.size - 1]) }
}

pub proof fn turns_add_up(from: Layout, player: Player, first: Int, second: Int) {
  require from.has_turns_in_range() and Int.min_value() <= first <= Int.max_value()
  require Int.min_value() <= second <= Int.max_value()
    and Int.min_value() <= first + second <= Int.max_value()
  claim moved(moved(from, :turn(player, first)), :turn(player, second))
    == moved(from, :turn(player, first + second))

  steps_add_up(from.outer_turn + first, second, from.beats())
  steps_add_up(from.inner_turn + first, second, from.beats())
}

proof fn steps_add_up(turn: Int, steps: Int, beats: Int) {
  require beats > 0
  claim (turn.floor_mod(beats) + steps).floor_mod(beats) == (turn + steps).floor_mod(beats)
}

pub proof fn whole_turn_is_none(from: Layout, move: Move) {
  require from.has_turns_in_range()
  claim if move is :turn(_, steps) and steps % from.beats() == 0 { moved(from, move) == from }
}
