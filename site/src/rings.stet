// The two rings of fragments, and the three moves that rearrange them.
import json { Json }
import ./layout { Layout, is_legal, moved, replayed }
import ./music { Bar, Player, Stroke }

// A few notes that stay together. Its `bars` never change, and a reversed one is read from the end.
pub data Fragment { key id: Int, bars: List<Bar>, is_reversed: Bool = false }

pub fn Fragment.notes(self) -> List<Bar> {
  claim result.size == @bars.size and every at, bar in result { bar == @note(at) }

  if @is_reversed { @bars.reversed() } else { @bars }
}

spec fn Fragment.note(self, at: Int) -> Bar {
  require 0 <= at < @bars.size

  @bars[if @is_reversed { @bars.size - 1 - at } else { at }]
}

// Names one of a fragment's `bars`, wherever it's moved to.
pub data NoteId { fragment: Int, index: Int }

// A seat is a position in `Rings.fragments`. A turn of one step makes a part a note later.
pub type Move = turn(player: Player, steps: Int) | reverse(seat: Size) | trade(a: Size, b: Size)
pub Move is Json

// The outer ring has the first half of the seats, and the inner ring the second.
pub type Rings {
  pub readonly fragments: List<Fragment>,
  pub readonly fragment_size: Size,
  outer_turn: Int = 0,
  inner_turn: Int = 0,
}
  // Both musicians always have the same number of notes, so neither runs out before the other.
  claim @fragments.size >= 2 and @fragments.size % 2 == 0 and @fragment_size >= 1
  claim every fragment in @fragments { fragment.bars.size == @fragment_size }
  claim 0 <= @outer_turn < @part_size() and 0 <= @inner_turn < @part_size()
  claim @part_size() <= Int.max_value()

// These spec functions say what an arrangement means, apart from the code that plays it.
pub spec fn Rings.layout(self) -> Layout {
  Layout {
    fragments: @fragments,
    fragment_size: @fragment_size,
    outer_turn: @outer_turn,
    inner_turn: @inner_turn,
  }
}

pub spec fn Rings.part_size(self) -> Int { @fragments.size / 2 * @fragment_size }

spec fn Rings.owner(self, seat: Int) -> Player {
  if seat < @fragments.size / 2 { :outer } else { :inner }
}

// A ring's fragments follow one another, and its turn makes them all that many beats later.
spec fn Rings.beat_of(self, seat: Int, at: Int) -> Int {
  match @owner(seat) {
    :outer => (seat * @fragment_size + at + @outer_turn) % @part_size()
    :inner => ((seat - @fragments.size / 2) * @fragment_size + at + @inner_turn) % @part_size()
  }
}

// In each beat, the outer player strikes first.
spec fn Rings.pulse_of(self, seat: Int, at: Int) -> Int {
  2 * @beat_of(seat, at) + if @owner(seat) == :outer { 0 } else { 1 }
}

// Deals a loop's notes to the two players in turn, and cuts each part into fragments.
pub fn Rings.cut(pulses: [Bar], fragment_size: Size) -> Rings {
  require fragment_size >= 1
  claim result.fragment_size == fragment_size and 2 * result.part_size() == pulses.size
  claim every seat, fragment in result.fragments {
    every at in 0..fragment_size { fragment.note(at) == pulses[result.pulse_of(seat, at)] }
  }

  per_ring = pulses.size / (2 * fragment_size)
  if per_ring == 0 or per_ring * 2 * fragment_size != pulses.size {
    panic("a loop has to divide into two rings of whole fragments")
  }

  fragments = List.filled_by(2 * per_ring, seat => {
    first_pulse = 2 * (seat % per_ring) * fragment_size + seat / per_ring
    Fragment { id: seat, bars: List.filled_by(fragment_size, at => pulses[first_pulse + 2 * at]) }
  })

  Rings { fragments, fragment_size }
}

pub fn Rings.per_ring(self) -> Size { @fragments.size / 2 }

// How many notes each player strikes in one loop.
pub fn Rings.beats(self) -> Size { @per_ring() * @fragment_size }

pub fn Rings.player_at(self, seat: Size) -> Player {
  if seat < @per_ring() { :outer } else { :inner }
}

pub fn Rings.seat_of(self, id: Int) -> Size {
  @fragments.find_where(fragment => fragment.id == id) else panic("no fragment has the id {id}")
}

pub fn Rings.seat_name(self, seat: Size) -> Text {
  "{@player_at(seat).title} fragment {seat % @per_ring() + 1}"
}

pub fn Rings.turn_of(self, player: Player) -> Int {
  match player {
    :outer => @outer_turn
    :inner => @inner_turn
  }
}

// The pulse on which the first note of the fragment in this seat is struck.
pub fn Rings.first_pulse(self, seat: Size) -> Size {
  claim if seat < @fragments.size { result == @pulse_of(seat, 0) }

  player = @player_at(seat)
  beat = (seat % @per_ring() * @fragment_size + @turn_of(player)).floor_mod(@beats())
  2 * beat + Int(player)
}

pub fn Rings.note_on(self, pulse: Size) -> NoteId {
  player = music.player_on(pulse)
  position = (pulse / 2 - @turn_of(player)).floor_mod(@beats())
  held = @fragments[Int(player) * @per_ring() + position / @fragment_size]
  at = position % @fragment_size
  NoteId { fragment: held.id, index: if held.is_reversed { @fragment_size - 1 - at } else { at } }
}

// What one player strikes, from the top of the loop.
pub fn Rings.part(self, player: Player) -> List<Bar> {
  claim result.size == @part_size()
  claim every seat, fragment in @fragments {
    if @owner(seat) == player {
      every at in 0..@fragment_size { result[@beat_of(seat, at)] == fragment.note(at) }
    }
  }

  first_seat = Int(player) * @per_ring()
  prove every seat in first_seat..first_seat + @per_ring() {
    every at in 0..@fragment_size {
      position = (@beat_of(seat, at) - @turn_of(player)).floor_mod(@part_size())
      first_seat + position / @fragment_size == seat and position % @fragment_size == at
    }
  }

  List.filled_by(@beats(), beat => {
    position = (beat - @turn_of(player)).floor_mod(@beats())
    @fragments[first_seat + position / @fragment_size].notes()[position % @fragment_size]
  })
}

pub fn Rings.strokes(self) -> List<Stroke> {
  claim result.size == 2 * @part_size() and music.alternates(result)

  // Each note of each fragment is struck on its own pulse, by the player whose ring it's in. There
  // are as many notes as pulses, so that leaves room for no other stroke.
  claim every seat, fragment in @fragments {
    every at in 0..@fragment_size {
      result[@pulse_of(seat, at)] == Stroke { player: @owner(seat), bar: fragment.note(at) }
    }
  }

  music.interlock(@part(:outer), @part(:inner))
}

// Fragments are traded between the players, and never within one ring.
pub fn Rings.allows(self, move: Move) -> Bool {
  claim result == is_legal(move, @fragments.size)

  match move {
    :turn(_, _) => true
    :reverse(seat) => seat < @fragments.size
    :trade(a, b) => max(a, b) < @fragments.size and @player_at(a) != @player_at(b)
  }
}

pub fn Rings.apply(edit self, move: Move) {
  require @allows(move)
  claim @layout() == moved((old self).layout(), move)

  // No move loses a fragment, copies one or changes its notes.
  claim is_permutation(@fragments.map(contents), (old @fragments).map(contents))

  match move {
    :turn(:outer, steps) => @outer_turn = (@outer_turn + steps).floor_mod(@beats())
    :turn(:inner, steps) => @inner_turn = (@inner_turn + steps).floor_mod(@beats())
    :reverse(seat) => @fragments[seat].is_reversed = not @fragments[seat].is_reversed
    :trade(a, b) => @fragments.swap(a, b)
  }
}

spec fn contents(fragment: Fragment) -> (Int, List<Bar>) { (fragment.id, fragment.bars) }

pub fn Rings.after(self, moves: [Move]) -> Rings {
  claim every move in moves { is_legal(move, @fragments.size) }
  claim result.layout() == replayed(@layout(), moves)
  claim result.fragments.size == @fragments.size and result.fragment_size == @fragment_size

  var rings = self
  for move in moves { rings.apply(move) }

  rings
}
