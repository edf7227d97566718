// Finds the fewest moves that bring out a tune, for hints and for each puzzle's par.
//
// There are too many arrangements to search move by move. But once the turn and the tune's start
// are chosen, each seat needs a certain pattern of low notes. If the tune is sparse or repeats
// itself, many fragments fit each seat, so the search drops any way of seating them that's bound to
// take too many moves.
import ./music { Bar }
import ./puzzle { Puzzle }
import ./rings { Move, Rings }

// A fragment's low notes and rests as the digits of a number, when read from each end.
data Pattern { forward: Int, backward: Int }

// What each seat needs, once the inner ring has turned by `steps`.
data Placing { steps: Int, wanted: List<Pattern> }

// One way to finish. Seat `i` gets the fragment that's now in seat `sources[i]`. That would take
// `swaps` trades if any two fragments could be traded.
data Goal { steps: Int, sources: List<Size>, reversals: List<Size>, swaps: Int = 0 }

// Returns none if no arrangement of these fragments produces the tune.
pub fn shortest_route(rings: Rings, tune: [Bar?]) -> List<Move>? {
  held = rings.fragments.map(fragment => {
    Pattern(fragment.notes().map(bar => if music.is_low(bar) { some(bar) } else { none }))
  })

  placings = placings_of(rings, held, tune)
  if placings.is_empty() { return none }
  unmoved: List<Size> = List.filled_by(held.size, seat => seat)
  var limit = 0
  loop {
    for placing in placings {
      var goal = Goal { steps: placing.steps, sources: unmoved, reversals: [] }
      if goal.fill_seats(0, placing.wanted, held, limit) { return goal.moves(rings) }
    }

    limit += 1
  }
}

pub fn par(puzzle: Puzzle) -> Size {
  route = shortest_route(puzzle.start, puzzle.tune) else panic("a scramble can be undone")
  route.size
}

fn Pattern.new(notes: [Bar?]) -> Pattern {
  var forward = 0, backward = 0
  for at, note in notes {
    forward = forward * music.marked_bar + (note else 0)
    backward = backward * music.marked_bar + (notes[notes.size - 1 - at] else 0)
  }

  Pattern { forward, backward }
}

// This is the same for a fragment whichever way it faces.
fn Pattern.kind(self) -> Int { min(@forward, @backward) }

// The placings that these fragments can fill, from the shortest turn to the longest.
fn placings_of(rings: Rings, held: [Pattern], tune: [Bar?]) -> List<Placing> {
  patterns = List.filled_by(tune.size, first => {
    Pattern(List.filled_by(rings.fragment_size, at => tune[(first + 2 * at) % tune.size]))
  })

  kinds = held.map(pattern => pattern.kind()).sorted()
  var placings = List<Placing>(), seen = Set<List<Pattern>>()

  // The tune may start anywhere, so turning both rings is never better than turning one.
  beats = rings.beats()
  for steps in List.filled_by(beats, i => i - (beats - 1) / 2).sorted_by(steps => steps.abs()) {
    turned = rings.after([:turn(:inner, steps)])
    firsts = List.filled_by(held.size, seat => turned.first_pulse(seat))
    for start in 0..tune.size {
      if not firsts.all(first => kinds.has(patterns[(start + first) % tune.size].kind())) {
        continue
      }

      wanted = firsts.map(first => patterns[(start + first) % tune.size])
      if wanted.map(pattern => pattern.kind()).sorted() == kinds and not seen.has(wanted) {
        seen.add(wanted)
        placings.push(Placing { steps, wanted })
      }
    }
  }

  placings
}

// Fills the seats from `seat` on within `limit` moves, or else returns false and leaves the goal as
// it was. The fragments that have yet to be seated are in the rest of `sources`.
fn Goal.fill_seats(edit self, seat: Size, wanted: [Pattern], held: [Pattern], limit: Int) -> Bool {
  if seat == wanted.size { return @cost() <= limit }
  if @least_cost(seat, wanted, held) > limit { return false }
  for source, pattern in held {
    if pattern.kind() != wanted[seat].kind() { continue }
    at = seat + (@sources[seat..].find(source) else continue)
    is_backward = pattern != wanted[seat]
    @sources.swap(seat, at)
    if at != seat { @swaps += 1 }
    if is_backward { @reversals.push(seat) }
    if @fill_seats(seat + 1, wanted, held, limit) { return true }
    if is_backward { _ = @reversals.pop() }
    if at != seat { @swaps -= 1 }
    @sources.swap(seat, at)
  }

  false
}

// However the seats past the first `filled` are filled, the goal will cost this much or more. A
// swap mends two misfits at most, and only a reversal mends a pattern that no fragment has as it
// is.
fn Goal.least_cost(self, filled: Size, wanted: [Pattern], held: [Pattern]) -> Int {
  var misfits = 0, lacking: List<Pattern> = wanted[filled..]
  for seat in filled..wanted.size {
    pattern = held[@sources[seat]]
    if pattern.kind() != wanted[seat].kind() { misfits += 1 }
    if lacking.find(pattern) is some(at) { _ = lacking.swap_remove(at) }
  }

  @turns() + @swaps + misfits.ceil_div(2) + @reversals.size + lacking.size
}

fn Goal.cost(self) -> Int { @turns() + trades_needed(@sources) + @reversals.size }

fn Goal.turns(self) -> Int {
  if @steps == 0 { 0 } else { 1 }
}

fn Goal.moves(self, rings: Rings) -> List<Move> {
  var moves = List<Move>(), sources = @sources
  if @steps != 0 { moves.push(:turn(:inner, @steps)) }
  while useful_trade(sources, rings.per_ring()) is some((a, b)) {
    moves.push(:trade(a, b))
    sources = after_trade(sources, a, b)
  }

  moves + @reversals.map(seat => Move.reverse(seat))
}

fn useful_trade(sources: [Size], per_ring: Size) -> (Size, Size)? {
  needed = trades_needed(sources)
  for a in 0..per_ring {
    for b in per_ring..sources.size {
      if trades_needed(after_trade(sources, a, b)) < needed { return (a, b) }
    }
  }

  none
}

fn after_trade(sources: [Size], a: Size, b: Size) -> List<Size> {
  sources.map(source => if source == a { b } else if source == b { a } else { source })
}

// A cycle of k misplaced fragments takes k - 1 trades. One that stays within a ring takes two more,
// to get into the other ring and back, and it can share those two with one such cycle over there.
fn trades_needed(sources: [Size]) -> Int {
  per_ring = sources.size / 2
  misplaced = cycles(sources).filter(cycle => cycle.size > 1)
  all_outer = misplaced.count(cycle => cycle.all(seat => seat < per_ring))
  all_inner = misplaced.count(cycle => cycle.all(seat => seat >= per_ring))
  misplaced.sum(cycle => cycle.size - 1) + 2 * max(all_outer, all_inner)
}

fn cycles(sources: [Size]) -> List<List<Size>> {
  var found = List<List<Size>>(), is_seen = List.filled(sources.size, false)
  for first in 0..sources.size {
    var cycle = List<Size>(), seat: Size = first
    while not is_seen[seat] {
      is_seen[seat] = true
      cycle.push(seat)
      seat = sources[seat]
    }

    if not cycle.is_empty() { found.push(cycle) }
  }

  found
}
