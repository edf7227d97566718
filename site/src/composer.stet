// Composes a puzzle for any number past the songbook. The same number gives the same puzzle, so
// this draws only with `Rng.below`, which std keeps the same from one release to the next.
import random { Rng }
import ./music { Bar, Tune }
import ./puzzle { Puzzle }
import ./rings { Move, Rings }
import ./solver
import ./songbook { Song }

pub type Number = Int where 1 <= it <= 99_999

const least_par = 3

// Each is a loop's pulses, and the notes in one of its fragments.
const shapes: List<(Size, Size)> = [(24, 3), (24, 4), (30, 3), (32, 4)]

// A descant keeps to the top bars, since it's the gap above the tune that makes the ear hear two
// voices.
const descant_bars: List<Bar> = [9, 10, 11, 12]

const subjects: List<Text> = [
  "Lanterns", "Egrets", "Footsteps", "Fireflies", "Paddles", "Weavers", "Voices", "Swallows",
]

const settings: List<Text> = [
  "at Dusk", "in the Reeds", "on the Hill", "after Rain", "by the Shore", "at First Light",
]

pub fn song(number: Number) -> Song {
  if songbook.songs.get(number - 1) is some(written) { return written }
  var rng = random.new(number)
  title = draw_title(edit rng)
  loop {
    made = draw_puzzle(edit rng) else continue
    if solver.par(made) >= least_par {
      return Song {
        title,
        tip: "The page composed this one. Its address will give a friend the same puzzle.",
        puzzle: made,
      }
    }
  }
}

// This is far quicker than composing the song.
pub fn title_of(number: Number) -> Text {
  if songbook.songs.get(number - 1) is some(written) { return written.title }
  var rng = random.new(number)
  draw_title(edit rng)
}

fn draw_title(edit rng: Rng) -> Text { "{pick(edit rng, subjects)} {pick(edit rng, settings)}" }

// Returns none if what was drawn breaks a rule.
fn draw_puzzle(edit rng: Rng) -> Puzzle? {
  (pulse_count, fragment_size) = pick(edit rng, shapes)
  tune = call_and_answer(edit rng, pulse_count / 2)
  descant_size = pick(edit rng, [6, 8])
  answer = puzzle.fill_rests(tune, draw_descant(edit rng, descant_size), fragment_size)
  Puzzle(tune, answer, scramble(edit rng, answer))
}

// A figure of high notes, to fill a tune's rests.
pub fn draw_descant(edit rng: Rng, size: Size) -> List<Bar> {
  List.filled_by(size, _ => pick(edit rng, descant_bars))
}

// Two phrases in one rhythm, of which the second comes home to do. Repeating the rhythm is what
// makes random notes easy to remember.
fn call_and_answer(edit rng: Rng, phrase_size: Size) -> Tune {
  onsets = rhythm(edit rng, phrase_size)
  var tune = List<Bar?>.filled(2 * phrase_size, none), bar: Bar = 3

  // The melody is written backward from its last note.
  for phrase in [1, 0] {
    for onset in reverse onsets {
      tune[phrase * phrase_size + onset] = bar
      bar = Bar.of(wander(edit rng, bar)) else panic("a melody stays on the low bars")
    }
  }

  tune
}

// The pulses that have a note, with a breath at the end of the phrase.
fn rhythm(edit rng: Rng, phrase_size: Size) -> List<Size> {
  var onsets = List<Size>(), pulse: Size = 0
  while pulse <= phrase_size - 3 {
    onsets.push(pulse)
    pulse += pick(edit rng, [1, 2, 2, 3, 3, 3])
  }

  onsets
}

// A tune moves mostly by step, and turns back at the edges of the low bars.
fn wander(edit rng: Rng, bar: Bar) -> Int {
  step = pick(edit rng, [-2, -1, -1, -1, 1, 1, 1, 2])
  if 1 <= bar + step < music.marked_bar { bar + step } else { bar - step }
}

fn scramble(edit rng: Rng, rings: Rings) -> List<Move> {
  per_ring = rings.per_ring()
  var moves: List<Move> = [:turn(:inner, rng.below(rings.beats()))]
  for _ in 0..pick(edit rng, [1, 2]) {
    moves.push(:trade(rng.below(per_ring), per_ring + rng.below(per_ring)))
    moves.push(:reverse(rng.below(2 * per_ring)))
  }

  moves
}

fn pick<T: Copy>(edit rng: Rng, choices: [T]) -> T { choices[rng.below(choices.size)] }
