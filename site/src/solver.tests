import random
import ./composer
import ./music { Tune }
import ./samples { route_of }
import ./songbook

fn every_move(rings: Rings) -> List<Move> {
  var moves = List<Move>()
  for steps in 1..rings.beats() { moves.extend([:turn(:outer, steps), :turn(:inner, steps)]) }
  for a in 0..rings.fragments.size {
    moves.push(:reverse(a))
    for b in 0..a {
      if rings.allows(:trade(a, b)) { moves.push(:trade(a, b)) }
    }
  }

  moves
}

// The slow model tries every move, and then every move after that.
fn can_finish_within(count: Int, rings: Rings, tune: [Bar?]) -> Bool {
  if music.produces(rings.strokes(), tune) { return true }
  count > 0
    and every_move(rings).any(move => can_finish_within(count - 1, rings.after([move]), tune))
}

test "every song can be solved, in the number of moves that it was written for" {
  var pars = List<Int>()
  for song in songbook.songs {
    route = route_of(song.puzzle.start, song.puzzle.tune)
    expect music.produces(song.puzzle.start.after(route).strokes(), song.puzzle.tune)
    pars.push(route.size)
  }

  expect pars == [1, 1, 1, 2, 2, 2, 3, 3, 4, 4, 5, 6]
}

test "the route works, and no shorter one does" (a: u8, b: u8, c: u8, d: u8, is_repetitive: Bool) {
  set_time_limit(120s)
  tune = music.read_tune(if is_repetitive { "1..1..2..1.." } else { "1.23..45.2.1" })
  answer = puzzle.fill_rests(tune, [9, 10], 2)
  moves = every_move(answer)
  rings = answer.after([a, b, c, d].map(pick => moves[pick % moves.size]))
  route = route_of(rings, tune)
  expect music.produces(rings.after(route).strokes(), tune)
  expect route.is_empty() or not can_finish_within(route.size - 1, rings, tune)
}

test "from any muddle, each hint leaves one move fewer to make" (song: u8, picks: List<u8>) {
  set_time_limit(120s)
  chosen = songbook.songs[song % songbook.songs.size].puzzle
  moves = every_move(chosen.start)
  var rings = chosen.start.after(picks.map(pick => moves[pick % moves.size]))
  for left in reverse 1..=route_of(rings, chosen.tune).size {
    route = route_of(rings, chosen.tune)
    expect route.size == left
    rings.apply(route[0])
  }

  expect music.produces(rings.strokes(), chosen.tune)
}

test "a swap within one ring takes three trades, and one within each takes four" {
  expect trades_needed([1, 0, 2, 3]) == 3
  expect trades_needed([1, 0, 3, 2]) == 4
}

test "there's no route to a tune whose notes the rings don't have" {
  rings = puzzle.fill_rests(music.read_tune("1..2"), [9], 1)
  expect shortest_route(rings, music.read_tune("1..3")) is none
}

// This slow model tries every way of seating the fragments, and takes the first of the cheapest.
fn route_by_every_seating(rings: Rings, tune: [Bar?]) -> List<Move>? {
  beats = rings.beats()
  held: List<Tune> = rings.fragments.map(fragment => {
    fragment.notes().map(bar => if bar < 6 { some(bar) } else { none })
  })

  var goals = List<Goal>()
  for steps in List.filled_by(beats, i => i - (beats - 1) / 2).sorted_by(steps => steps.abs()) {
    turned = rings.after([:turn(:inner, steps)])
    for start in 0..tune.size {
      wanted = List.filled_by(held.size, seat => {
        first = start + turned.first_pulse(seat)
        List.filled_by(rings.fragment_size, at => tune[(first + 2 * at) % tune.size])
      })

      if wanted.all(notes => held.has(notes) or held.has(notes.reversed())) {
        add_seatings(Goal { steps, sources: [], reversals: [] }, wanted, held, edit goals)
      }
    }
  }

  best = try goals.min_by(goal => goal.cost())
  best.moves(rings)
}

fn add_seatings(partial: Goal, wanted: [Tune], held: [Tune], edit goals: List<Goal>) {
  seat = partial.sources.size
  if seat == wanted.size { return goals.push(partial) }
  for source, notes in held {
    fits_as_is = notes == wanted[seat]
    if partial.sources.has(source) { continue }
    if not fits_as_is and notes.reversed() != wanted[seat] { continue }
    var next = partial
    next.sources.push(source)
    if not fits_as_is { next.reversals.push(seat) }
    add_seatings(next, wanted, held, edit goals)
  }
}

fn muddled(rings: Rings, seed: Int) -> Rings {
  var rng = random.new(seed)
  moves = every_move(rings)
  rings.after(List.filled_by(rng.below(30), _ => moves[rng.below(moves.size)]))
}

test "a numbered puzzle's hints are those that trying every seating gives" (number: u8, seed: u32) {
  set_time_limit(120s)
  given = composer.song(1 + number % 24).puzzle
  rings = muddled(given.start, seed)
  expect shortest_route(rings, given.tune) == route_by_every_seating(rings, given.tune)
}

test "where many fragments are alike, the hints are those that trying every seating gives" (
  seed: u32,
) {
  set_time_limit(120s)
  var rng = random.new(seed)
  symbols = ["3.", "3...", "3333.", "34..."][rng.below(4)]
  tune =
    music.read_tune(List.filled_by(18, _ => "{Char(symbols[rng.below(symbols.size)])}").join(""))
  rings = muddled(puzzle.fill_rests(tune, [9, 10], 3), seed)
  expect shortest_route(rings, tune) == route_by_every_seating(rings, tune)
}

test "ten fragments that are nearly all alike are solved without trying every seating" {
  tune = music.read_tune(each("3..4" + ".".repeat(26), "33....".repeat(5), "3".repeat(28) + ".."))
  rings = muddled(puzzle.fill_rests(tune, [9, 10], 3), each(1..=10))
  expect music.produces(rings.after(route_of(rings, tune)).strokes(), tune)
}
