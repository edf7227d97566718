// Finds the fewest moves that bring out a tune, for hints and for each puzzle's par.
//
// There are too many arrangements to search move by move. But once the turn and the tune's start
// are chosen, each seat needs a certain pattern of low notes, and few fragments will fit it.
import ./music { Bar, Tune }
import ./puzzle { Puzzle }
import ./rings { Fragment, Move, Rings }

// One way to finish. Seat `i` gets the fragment that's now in seat `sources[i]`.
data Goal { steps: Int, sources: List<Size>, reversals: List<Size> }

// Returns none if no arrangement of these fragments produces the tune.
pub fn shortest_route(rings: Rings, tune: [Bar?]) -> List<Move>? {
  // The tune may start anywhere, so turning both rings is never better than turning one.
  beats = rings.beats()
  goals = List
    .filled_by(beats, i => i - (beats - 1) / 2)
    .sorted_by(steps => steps.abs())
    .flat_map(steps => goals_after_turn(rings, steps, tune))
  best = try goals.min_by(goal => goal.cost())
  best.moves(rings)
}

pub fn par(puzzle: Puzzle) -> Size {
  route = shortest_route(puzzle.start, puzzle.tune) else panic("a scramble can be undone")
  route.size
}

fn goals_after_turn(rings: Rings, steps: Int, tune: [Bar?]) -> List<Goal> {
  turned = rings.after([:turn(:inner, steps)])
  held = rings.fragments.map(low_notes)
  var goals = List<Goal>()
  for start in 0..tune.size {
    wanted = List.filled_by(held.size, seat => {
      first = start + turned.first_pulse(seat)
      List.filled_by(rings.fragment_size, at => tune[(first + 2 * at) % tune.size])
    })

    if wanted.all(notes => held.has(notes) or held.has(notes.reversed())) {
      fill_seats(Goal { steps, sources: [], reversals: [] }, wanted, held, edit goals)
    }
  }

  goals
}

fn low_notes(fragment: Fragment) -> Tune {
  fragment.notes().map(bar => if music.is_low(bar) { some(bar) } else { none })
}

// Adds to `goals` every way of filling the seats that `partial` hasn't reached.
fn fill_seats(partial: Goal, wanted: [Tune], held: [Tune], edit goals: List<Goal>) {
  seat = partial.sources.size
  if seat == wanted.size {
    goals.push(partial)
    return
  }

  for source, notes in held {
    fits_as_is = notes == wanted[seat]
    if partial.sources.has(source) { continue }
    if not fits_as_is and notes.reversed() != wanted[seat] { continue }
    var next = partial
    next.sources.push(source)
    if not fits_as_is { next.reversals.push(seat) }
    fill_seats(next, wanted, held, edit goals)
  }
}

fn Goal.cost(self) -> Int {
  (if @steps == 0 { 0 } else { 1 }) + trades_needed(@sources) + @reversals.size
}

fn Goal.moves(self, rings: Rings) -> List<Move> {
  var moves = List<Move>(), sources = @sources
  if @steps != 0 { moves.push(:turn(:inner, @steps)) }
  while useful_trade(sources, rings.per_ring()) is some((a, b)) {
    moves.push(:trade(a, b))
    sources = after_trade(sources, a, b)
  }

  moves + @reversals.map(seat => Move.reverse(seat))
}

fn useful_trade(sources: [Size], per_ring: Size) -> (Size, Size)? {
  needed = trades_needed(sources)
  for a in 0..per_ring {
    for b in per_ring..sources.size {
      if trades_needed(after_trade(sources, a, b)) < needed { return (a, b) }
    }
  }

  none
}

fn after_trade(sources: [Size], a: Size, b: Size) -> List<Size> {
  sources.map(source => if source == a { b } else if source == b { a } else { source })
}

// A cycle of k misplaced fragments takes k - 1 trades. One that stays within a ring takes two more,
// to get into the other ring and back, and it can share those two with one such cycle over there.
fn trades_needed(sources: [Size]) -> Int {
  per_ring = sources.size / 2
  misplaced = cycles(sources).filter(cycle => cycle.size > 1)
  all_outer = misplaced.count(cycle => cycle.all(seat => seat < per_ring))
  all_inner = misplaced.count(cycle => cycle.all(seat => seat >= per_ring))
  misplaced.sum(cycle => cycle.size - 1) + 2 * max(all_outer, all_inner)
}

fn cycles(sources: [Size]) -> List<List<Size>> {
  var found = List<List<Size>>(), is_seen = List.filled(sources.size, false)
  for first in 0..sources.size {
    var cycle = List<Size>(), seat: Size = first
    while not is_seen[seat] {
      is_seen[seat] = true
      cycle.push(seat)
      seat = sources[seat]
    }

    if not cycle.is_empty() { found.push(cycle) }
  }

  found
}
