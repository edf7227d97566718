// A tune to find, and the rings that it's hidden in.
import ./music { Bar, Tune }
import ./rings { Move, Rings }

// Only `Puzzle.new` can make one, so every puzzle keeps these claims, wherever it comes from.
pub type Puzzle { pub readonly tune: Tune, pub readonly start: Rings }
  // No puzzle begins in an arrangement that already produces its tune.
  claim not music.hides(@start.strokes(), @tune)
  // The tune has notes on both players' pulses, so neither of them can play it alone.
  claim any pulse in 0..@tune.size { pulse % 2 == 0 and @tune[pulse] is not none }
  claim any pulse in 0..@tune.size { pulse % 2 == 1 and @tune[pulse] is not none }

// Scrambles rings that play the tune. It returns none if they still do, or one player has it all.
pub fn Puzzle.new(take tune: Tune, answer: Rings, scramble: [Move]) -> Puzzle? {
  require music.produces(answer.strokes(), tune)

  start = answer.after(scramble)
  if music.produces(start.strokes(), tune) { return none }
  if not (has_note_on(tune, parity: 0) and has_note_on(tune, parity: 1)) { return none }
  Puzzle { tune, start }
}

fn has_note_on(tune: [Bar?], parity: Int) -> Bool {
  for pulse, note in tune {
    if pulse % 2 == parity and note is not none { return true }
  }

  false
}

// Hides a tune by filling its rests from a repeating figure of high notes.
pub fn hide(tune: [Bar?], descant: [Bar], fragment_size: Size) -> Rings {
  Rings.cut(
    List.filled_by(tune.size, pulse => tune[pulse] else descant[pulse % descant.size]),
    fragment_size,
  )
}
