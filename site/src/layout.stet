// What the moves mean, written apart from the code that makes them. Only proofs use this file.
import ./music { Player }
import ./rings { Fragment, Move }

part proofs/layout

// All that there is to an arrangement of the rings.
pub spec data Layout {
  fragments: List<Fragment>,
  fragment_size: Int,
  outer_turn: Int,
  inner_turn: Int,
}

spec fn Layout.beats(self) -> Int { @fragments.size / 2 * @fragment_size }

// A trade takes one fragment from each ring.
pub spec fn is_legal(move: Move, seats: Int) -> Bool {
  match move {
    :turn(_, _) => true
    :reverse(seat) => seat < seats
    :trade(a, b) => a < seats / 2 <= b < seats or b < seats / 2 <= a < seats
  }
}

// A move changes what it names and nothing else, and one that isn't legal changes nothing.
pub spec fn moved(from: Layout, move: Move) -> Layout {
  claim result.fragments.size == from.fragments.size and result.fragment_size == from.fragment_size

  beats = from.beats()
  if beats <= 0 or not is_legal(move, from.fragments.size) { return from }
  match move {
    :turn(:outer, steps) => Layout {
      ..from,
      outer_turn: (from.outer_turn + steps).floor_mod(beats),
    }
    :turn(:inner, steps) => Layout {
      ..from,
      inner_turn: (from.inner_turn + steps).floor_mod(beats),
    }
    :reverse(seat) => {
      fragment = from.fragments[seat]
      flipped = Fragment { ..fragment, is_reversed: not fragment.is_reversed }
      Layout { ..from, fragments: from.fragments.with_item_at(seat, flipped) }
    }
    :trade(a, b) => Layout { ..from, fragments: from.fragments.swapped(a, b) }
  }
}

pub spec fn replayed(from: Layout, moves: [Move]) -> Layout {
  claim result.fragments.size == from.fragments.size and result.fragment_size == from.fragment_size
  claim if from.has_turns_in_range() { result.has_turns_in_range() }

  last = moves.last() else return from
  moved(replayed(from, moves[..moves.size - 1]), last)
}

// A proof's own list, which has no limit on its size.
spec data Route { moves: List<Move> }

pub spec fn can_reach(from: Layout, goal: Layout) -> Bool {
  any route: Route { replayed(from, route.moves) == goal }
}

spec fn Layout.has_turns_in_range(self) -> Bool {
  0 <= @outer_turn < @beats() and 0 <= @inner_turn < @beats() and @beats() <= Int.max_value()
}
