import ./samples { lamb }

fn hidden(notes: Str, par: Par, seed: Int = 0) -> Recipe {
  hide("Title", music.read_tune(notes), par, seed)
}

fn par_of(notes: Str, par: Par, seed: Int) -> Int {
  solver.par(hidden(notes, par, seed).puzzle() else panic("it breaks a rule"))
}

test "Lamb gets just the par that's asked for" (seed: u32) {
  for par in 1..=4 { expect par_of(lamb, par, seed) == par }

  expect par_of(lamb[..18], 2, seed) == 2
}

test "a tune that can't be made so hard gets the hardest start that there is" (seed: u32) {
  set_time_limit(120s)
  expect par_of("3..4" + ".".repeat(26), 5, seed) == 2
  expect par_of("34".repeat(12), 5, seed) == 2
}

test "a tune is refused if it has no notes, is one player's, or is always produced" {
  expect hidden(".".repeat(24), 3) fails Refusal.no_notes
  expect hidden("5.4.3.4.5.5.5...........", 3) fails Refusal.all_one_players(:outer)
  expect hidden(".5.4.3.4.5.5.5..........", 3) fails Refusal.all_one_players(:inner)
  expect hidden("3".repeat(23) + each(".", "3", "4"), 3) fails Refusal.always_produced

  // These two rests are in one fragment, so they always stay as far apart.
  expect hidden(".3." + "3".repeat(21), 3) fails Refusal.always_produced
  expect hidden(".." + "3".repeat(22), 1).par == 1
}

// A few symbols are drawn from, so that many tunes are sparse, repetitive or nearly full.
fn drawn_tune(seed: Int) -> Tune {
  var rng = random.new(seed)
  choices = ["12345.....", "3.........", "3333333333.", "34", "3.", "34......", "33333333334"]
  symbols = choices[rng.below(choices.size)]
  size: Int = recipe.lengths[rng.below(4)]
  period = [size, size, size, 4, 6, 10][rng.below(6)]
  figure = List.filled_by(period, _ => symbols[rng.below(symbols.size)])
  music.read_tune(List.filled_by(size, pulse => "{Char(figure[pulse % period])}").join(""))
}

fn is_always_produced(tune: [Bar?]) -> Bool {
  var rng = random.new(0), rings = puzzle.fill_rests(tune, [9], if tune.size == 32 { 4 } else { 3 })
  moves = moves_of(rings)
  for _ in 0..500 {
    rings.apply(moves[rng.below(moves.size)])
    if not music.produces(rings.strokes(), tune) { return false }
  }

  true
}

test "any tune is refused for a true reason, or else its link opens it" (seed: u32, par: Par) {
  set_time_limit(120s)
  tune = drawn_tune(seed)
  made = hide("Title", tune, par, seed) catch refusal {
    expect match refusal {
      :no_notes => tune.all(note => note is none)
      :all_one_players(player) => tune.chunks(2).all(beat => beat[1 - Int(player)] is none)
      :always_produced => is_always_produced(tune)
    }

    return
  }

  given = Recipe.from_code(made.code())?.puzzle() else panic("its link is refused")
  expect given.tune == tune and solver.par(given) == made.par and made.par <= par
  expect given.start.fragment_size == if tune.size == 32 { 4 } else { 3 }
  expect made.bars.count(bar => bar > 6) == tune.count(note => note is none)
}
