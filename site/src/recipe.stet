// All that a link holds of a handmade puzzle. It has the start itself, and not a way to make one,
// so that no change to the scrambler or the solver can change the puzzle that a link opens.
import unicode
import ./music { Bar, Tune }
import ./puzzle { Puzzle }
import ./rings { Rings }
import ./seal
import ./solver

pub const lengths: List<Length> = [18, 24, 30, 32]
pub const longest_title = 40
pub const hardest_par = 6

// The number of pulses in a loop.
pub type Length = Int where it == 18 or it == 24 or it == 30 or it == 32
pub type Par = Int where 1 <= it <= hardest_par

// The first byte of a code. Any other way of writing one needs a new number, and this one has to go
// on being read.
const format: u8 = 1

// The start is `bars`, cut into fragments, with the inner ring then turned by `turn`.
pub data Recipe { title: Text, par: Par, tune: Tune, bars: List<Bar>, turn: u8 }
  where Length.of(bars.size) is not none and tune.size == bars.size

pub fn fragment_size(pulse_count: Size) -> Size {
  if pulse_count == 32 { 4 } else { 3 }
}

pub fn Recipe.start(self) -> Rings {
  Rings.cut(@bars, fragment_size(@bars.size)).after([:turn(:inner, @turn)])
}

// Anyone can forge a link, so this returns none if the puzzle would break a rule.
pub fn Recipe.puzzle(self) -> Puzzle? {
  claim if result is some(made) { made.tune == @tune and made.start == @start() }

  if unicode.trim(@title).is_empty() or unicode.grapheme_count(@title) > longest_title {
    return none
  }

  if @turn >= @bars.size / 2 { return none }
  start = @start()
  route = try solver.shortest_route(start, @tune)
  if route.size != @par { return none }
  Puzzle.from_start(@tune, start, route)
}

// Each pulse has a byte, with the tune's note or a 0 in its high half, and the bar in its low half.
pub fn Recipe.code(self) -> Text {
  claim Recipe.from_code(result) == self

  pulses = List.filled_by(@bars.size, pulse => u8(16 * (@tune[pulse] else 0) + @bars[pulse]))
  seal.seal(concat([[format, u8(@par), @turn, u8(pulses.size)], pulses, @title]))
}

pub fn Recipe.from_code(code: Str) -> Recipe? {
  bytes = try seal.unseal(code)
  if bytes.size < 4 or bytes[0] != format { return none }
  title_at = 4 + try Length.of(bytes[3])
  if bytes.size < title_at { return none }
  pulses = bytes[4..title_at]
  if not pulses.all(byte => byte / 16 <= music.bar_count and 1 <= byte % 16 <= music.bar_count) {
    return none
  }

  Recipe {
    title: try bytes[title_at..].utf8(),
    par: try Par.of(bytes[1]),
    tune: pulses.map(byte => Bar.of(byte / 16)),
    bars: pulses.map(byte => Bar(byte % 16)),
    turn: bytes[2],
  }
}
