// A tune to find, and the rings that it's hidden in.
import ./layout { Layout, can_reach, replayed }
import ./music { Bar, Tune }
import ./rings { Move, Rings }

// Only this file can make one, so every puzzle keeps these claims, wherever it comes from.
pub type Puzzle { pub readonly tune: Tune, pub readonly start: Rings }
  // No puzzle begins in an arrangement that already produces its tune.
  claim not music.hides(@start.strokes(), @tune)
  // The tune has notes on both players' pulses, so neither of them can play it alone.
  claim any pulse in 0..@tune.size { pulse % 2 == 0 and @tune[pulse] is not none }
  claim any pulse in 0..@tune.size { pulse % 2 == 1 and @tune[pulse] is not none }
  // The tune has an entry for each of the loop's pulses, and some moves will bring it out.
  claim @tune.size == 2 * @start.part_size()
  claim can_be_solved(@start.layout(), @tune)

spec fn can_be_solved(from: Layout, tune: [Bar?]) -> Bool {
  any answer: Rings {
    can_reach(from, answer.layout()) and music.hides(answer.strokes(), tune)
  }
}

// No moves that a player makes can leave a puzzle with no answer.
pub proof fn has_no_dead_end(puzzle: Puzzle, moves: [Move]) {
  claim can_be_solved(replayed(puzzle.start.layout(), moves), puzzle.tune)

  start = puzzle.start.layout()
  prove every answer: Rings {
    if can_reach(start, answer.layout()) { can_reach(replayed(start, moves), answer.layout()) }
  } by {
    layout.moves_can_be_undone(start, moves, answer.layout())
  }
}

// Scrambles rings that play the tune. It returns none if they still do, or one player has it all.
pub fn Puzzle.new(take tune: Tune, answer: Rings, scramble: [Move]) -> Puzzle? {
  require music.produces(answer.strokes(), tune)
  claim (result is none)
    == (music.hides(answer.after(scramble).strokes(), tune) or is_one_sided(tune))
  claim if result is some(made) {
    made.tune == tune and made.start.layout() == replayed(answer.layout(), scramble)
  }

  start = answer.after(scramble)
  proof layout.reaches_itself(answer.layout())
  proof layout.moves_can_be_undone(answer.layout(), scramble, answer.layout())
  checked(tune, start)
}

// Returns none if the start plays the tune, or the route doesn't lead to it, or one player has it
// all.
pub fn Puzzle.from_start(take tune: Tune, take start: Rings, route: [Move]) -> Puzzle? {
  claim (result is not none)
    == (music.hides(start.after(route).strokes(), tune)
      and not music.hides(start.strokes(), tune)
      and not is_one_sided(tune))
  claim if result is some(made) { made.tune == tune and made.start == start }

  answer = start.after(route)
  if not music.produces(answer.strokes(), tune) { return none }
  checked(tune, start)
}

// The caller knows an answer, and this checks the other rules.
fn checked(take tune: Tune, take start: Rings) -> Puzzle? {
  proved require tune.size == 2 * start.part_size() and can_be_solved(start.layout(), tune)

  if music.produces(start.strokes(), tune) { return none }
  if not (music.has_note_for(tune, :outer) and music.has_note_for(tune, :inner)) { return none }
  Puzzle { tune, start }
}

spec fn is_one_sided(tune: [Bar?]) -> Bool {
  (every pulse, note in tune { pulse % 2 == 0 or note is none })
    or (every pulse, note in tune { pulse % 2 == 1 or note is none })
}

// Rings that play the tune, with a repeating figure of high notes in its rests.
pub fn fill_rests(tune: [Bar?], descant: [Bar], fragment_size: Size) -> Rings {
  Rings.cut(
    List.filled_by(tune.size, pulse => tune[pulse] else descant[pulse % descant.size]),
    fragment_size,
  )
}
