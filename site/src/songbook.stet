// The puzzles that were written by hand, from the easiest to the hardest.
import ./music { Bar }
import ./puzzle { Puzzle }
import ./rings { Move }

pub data Song { title: Text, tip: Text, puzzle: Puzzle }

// Bars 1 to 5 are sol, la, do, re and mi. The descants keep well above them, since it's the gap
// between the registers that makes the ear hear two voices.
const rocking: List<Bar> = [10, 9, 11, 9, 10, 11]
const rippling: List<Bar> = [9, 11, 10, 8, 11, 10, 9, 12]
const falling: List<Bar> = [12, 11, 10, 11, 10, 9]
const ringing: List<Bar> = [11, 10, 9, 10, 12, 11, 10, 8]
const brushing: List<Bar> = [10, 11, 9, 6, 10, 9, 11, 10]

pub const songs: List<Song> = [
  Song {
    title: "Little Lamb",
    tip: "Each ring is one player. Hear the tune, then turn a ring until their gold notes play it together.",
    puzzle: written("5..4..3..4..5..5..5.....", rocking, 3, [:turn(:inner, 4)]),
  },
  Song {
    title: "Skipping Stones",
    tip: "One fragment is back to front. Pick it up, and reverse it.",
    puzzle: written("3.45..4.32..1.23..", falling, 3, [:reverse(1)]),
  },
  Song {
    title: "The Ferry",
    tip: "Each player has one of the other’s fragments. Pick one from each ring to trade them.",
    puzzle: written("3..3.45..4.32..2.31.....", rocking, 3, [:trade(1, 6)]),
  },
  Song {
    title: "Westminster",
    tip: "The clock’s chime needs a turn and a reversal. It may start anywhere in the loop.",
    puzzle: written("5..3..4..1..1..4..5..3..", falling, 4, [:reverse(0), :turn(:outer, 5)]),
  },
  Song {
    title: "Three, Three, Two",
    tip: "A traded fragment keeps its direction, and that may not be the one you want.",
    puzzle: written("3..5..4.3..1..2.3..5..4.", rippling, 4, [:reverse(1), :trade(1, 5)]),
  },
  Song {
    title: "Auld Lang Syne",
    tip: "When you’re lost, slow down and listen to one player at a time.",
    puzzle: written("3....33..5..4....34..5..", rocking, 3, [:trade(2, 7), :turn(:inner, 7)]),
  },
  Song {
    title: "The Iron Bell",
    tip: "Seven strokes in twelve pulses, twice over. Find the turn first.",
    puzzle: written("5.4.32.3.4.55.4.32.1.2.3", falling, 3, [
      :reverse(2), :reverse(4), :turn(:outer, 3),
    ]),
  },
  Song {
    title: "Heron’s Walk",
    tip: "Bar 6 is the marked bar. It isn’t below the mark, so it’s no part of the tune.",
    puzzle: written("1..2..3.....5..4..3.2...3..2..1.", brushing, 4, [
      :trade(0, 6), :reverse(2), :turn(:inner, 6),
    ]),
  },
  Song {
    title: "Five Paddles",
    tip: "Five fragments each, and a tune that counts in fives.",
    puzzle: written("3..4.5..4.3..2.1..2.3..5.43...", rocking, 3, [
      :trade(1, 8), :trade(3, 5), :reverse(0), :turn(:outer, 8),
    ]),
  },
  Song {
    title: "The Go-Between",
    tip: "Fragments can’t swap within a ring, unless the other player holds one for a while.",
    puzzle: written("5.5..43..2.13.4..31.2...", ringing, 3, [
      :trade(0, 5), :trade(2, 5), :trade(0, 5), :reverse(3),
    ]),
  },
  Song {
    title: "Rain on the Lake",
    tip: "Follow the steps of the tune. It seldom leaps.",
    puzzle: written("5..4.3..4..5.4..3..2.1..2..3.3..", rippling, 4, [
      :trade(0, 5), :reverse(3), :trade(2, 7), :reverse(6), :turn(:inner, 11),
    ]),
  },
  Song {
    title: "The King’s Xylophone",
    tip: "Everything at once. After this one, the page composes its own.",
    puzzle: written("3.35..4.32..1.12..3.45..4.23..", falling, 3, [
      :trade(0, 7), :reverse(1), :trade(4, 6), :reverse(2), :trade(3, 9), :turn(:outer, 4),
    ]),
  },
]

// The songbook is a constant, so a puzzle that breaks a rule stops the build.
fn written(notes: Str, descant: [Bar], fragment_size: Size, scramble: [Move]) -> Puzzle {
  tune = music.read_tune(notes)
  Puzzle(tune, puzzle.fill_rests(tune, descant, fragment_size), scramble)
    else panic("{notes} begins solved, or belongs to one player")
}
