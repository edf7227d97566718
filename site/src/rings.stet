// The two rings of fragments, and the three moves that rearrange them.
import ./music { Bar, Player, Stroke }

// A few notes that stay together. Its `bars` never change, and a reversed one is read from the end.
pub data Fragment { key id: Int, bars: List<Bar>, is_reversed: Bool = false }

pub fn Fragment.notes(self) -> List<Bar> {
  if @is_reversed { @bars.reversed() } else { @bars }
}

// A seat is a position in `Rings.fragments`. A turn of one step makes a part a note later.
pub type Move = turn(player: Player, steps: Int) | reverse(seat: Size) | trade(a: Size, b: Size)

// The outer ring has the first half of the seats, and the inner ring the second.
pub type Rings {
  pub readonly fragments: List<Fragment>,
  pub readonly fragment_size: Size,
  outer_turn: Int = 0,
  inner_turn: Int = 0,
}
  // Both musicians always have the same number of notes, so neither runs out before the other.
  claim @fragments.size >= 2 and @fragments.size % 2 == 0 and @fragment_size >= 1
  claim every fragment in @fragments { fragment.bars.size == @fragment_size }

// Deals a loop's notes to the two players in turn, and cuts each part into fragments.
pub fn Rings.cut(pulses: [Bar], fragment_size: Size) -> Rings {
  require fragment_size >= 1

  per_ring = pulses.size / (2 * fragment_size)
  if per_ring == 0 or per_ring * 2 * fragment_size != pulses.size {
    panic("a loop has to divide into two rings of whole fragments")
  }

  fragments = List.filled_by(2 * per_ring, seat => {
    first_pulse = 2 * (seat % per_ring) * fragment_size + seat / per_ring
    Fragment { id: seat, bars: List.filled_by(fragment_size, at => pulses[first_pulse + 2 * at]) }
  })

  Rings { fragments, fragment_size }
}

pub fn Rings.per_ring(self) -> Size { @fragments.size / 2 }

// How many notes each player strikes in one loop.
pub fn Rings.beats(self) -> Size { @per_ring() * @fragment_size }

pub fn Rings.player_at(self, seat: Size) -> Player {
  if seat < @per_ring() { :outer } else { :inner }
}

pub fn Rings.seat_of(self, id: Int) -> Size {
  @fragments.find_where(fragment => fragment.id == id) else panic("no fragment has the id {id}")
}

pub fn Rings.seat_name(self, seat: Size) -> Text {
  "{@player_at(seat).title} fragment {seat % @per_ring() + 1}"
}

pub fn Rings.turn_of(self, player: Player) -> Int {
  match player {
    :outer => @outer_turn
    :inner => @inner_turn
  }
}

// The pulse on which the first note of the fragment in this seat is struck.
pub fn Rings.first_pulse(self, seat: Size) -> Size {
  player = @player_at(seat)
  beat = (seat % @per_ring() * @fragment_size + @turn_of(player)).floor_mod(@beats())
  2 * beat + Int(player)
}

// What one player strikes, from the top of the loop.
pub fn Rings.part(self, player: Player) -> List<Bar> {
  claim result.size == @beats()

  first_seat = Int(player) * @per_ring()
  List.filled_by(@beats(), beat => {
    position = (beat - @turn_of(player)).floor_mod(@beats())
    @fragments[first_seat + position / @fragment_size].notes()[position % @fragment_size]
  })
}

pub fn Rings.strokes(self) -> List<Stroke> {
  claim result.size == 2 * @beats() and music.alternates(result)

  music.interlock(@part(:outer), @part(:inner))
}

// Fragments are traded between the players, and never within one ring.
pub fn Rings.allows(self, move: Move) -> Bool {
  match move {
    :turn(_, _) => true
    :reverse(seat) => seat < @fragments.size
    :trade(a, b) => max(a, b) < @fragments.size and @player_at(a) != @player_at(b)
  }
}

pub fn Rings.apply(edit self, move: Move) {
  require @allows(move)

  // No move loses a fragment, copies one or changes its notes.
  claim is_permutation(@fragments.map(contents), (old @fragments).map(contents))

  match move {
    :turn(:outer, steps) => @outer_turn = (@outer_turn + steps).floor_mod(@beats())
    :turn(:inner, steps) => @inner_turn = (@inner_turn + steps).floor_mod(@beats())
    :reverse(seat) => @fragments[seat].is_reversed = not @fragments[seat].is_reversed
    :trade(a, b) => @fragments.swap(a, b)
  }
}

spec fn contents(fragment: Fragment) -> (Int, List<Bar>) { (fragment.id, fragment.bars) }

pub fn Rings.after(self, moves: [Move]) -> Rings {
  var rings = self
  for move in moves { rings.apply(move) }

  rings
}
