// One try at a puzzle: the rings as they are now, and the moves that led there.
import json { Json }
import ./layout { is_legal, moved, replayed }
import ./music
import ./puzzle { Puzzle }
import ./rings { Move, Rings }

// Where an unfinished puzzle was left.
pub data Bookmark { moves: List<Move> = [], was_helped: Bool = false }
pub Bookmark is Json

// A hint alone is enough, since it has to be remembered.
pub fn Bookmark.is_unfinished(self) -> Bool {
  claim result == (not @moves.is_empty() or @was_helped)

  self != Bookmark {}
}

// What one press did in one tab, which may be nothing.
pub data Change { before: Attempt, now: Attempt, is_solved: Bool, was_helped: Bool }

// Brings what's saved up to date with one tab. Another tab may have saved these moves.
pub fn Bookmark.follow(edit self, change: Change) {
  spec has_moved = change.now.rings != change.before.rings
  spec are_its_own = old @moves == change.before.moves

  // These three are the branches below, in order.
  claim if not has_moved {
    self == Bookmark { ..old self, moves: if are_its_own { change.now.moves } else { old @moves } }
  }

  claim if has_moved and change.is_solved { self == Bookmark {} }
  claim if has_moved and not change.is_solved {
    @moves == change.now.moves and @was_helped == (old @was_helped or change.was_helped)
  }

  // Whichever is taken, a press that moves nothing costs no other tab its moves, one that does
  // nothing changes nothing, and only a win makes up for a hint.
  claim has_moved or are_its_own or @moves == old @moves
  claim if not has_moved and change.now.moves == change.before.moves { self == old self }
  claim if old @was_helped and not @was_helped { has_moved and change.is_solved }

  Change { before, now, is_solved, was_helped } = change
  if now.rings == before.rings {
    // Start over can clear moves that cancel out.
    if @moves == before.moves { @moves = now.moves }
  } else if is_solved {
    self = Bookmark {}
  } else {
    self = Bookmark { moves: now.moves, was_helped: @was_helped or was_helped }
  }
}

pub type Attempt { start: Rings, pub readonly rings: Rings, pub readonly moves: List<Move> = [] }
  // The moves that are counted lead to the rings that are shown, so none of them is free.
  claim @rings.layout() == replayed(@start.layout(), @moves)

pub fn Attempt.new(take start: Rings) -> Attempt {
  claim result.start == start and result.moves.is_empty()

  Attempt { start, rings: start }
}

// Takes up a puzzle where some saved moves left it. It starts afresh if they solve it, or if they
// can't have been made on it.
pub fn Attempt.resume(puzzle: Puzzle, moves: [Move]) -> Attempt {
  spec seats = puzzle.start.fragments.size
  spec are_sound = every move in moves { is_legal(move, seats) and is_modest(move) }
  claim result.start == puzzle.start
  claim not music.hides(result.rings.strokes(), puzzle.tune)
  claim if are_sound and not music.hides(puzzle.start.after(moves).strokes(), puzzle.tune) {
    result.moves == moves
  }

  start = puzzle.start
  if not moves.all(move => start.allows(move) and is_modest(move)) { return Attempt(start) }
  rings = start.after(moves)
  if music.produces(rings.strokes(), puzzle.tune) { return Attempt(start) }
  Attempt { start, rings, moves }
}

// No hand turns a ring by billions of steps, and a damaged number could overflow.
fn is_modest(move: Move) -> Bool {
  claim result or move is :turn(_, steps) and steps.abs() > 2_000_000_000

  if move is :turn(_, steps) { i32.of(steps) is not none } else { true }
}

pub fn Attempt.start_over(edit self) {
  claim @start == old @start and @moves.is_empty()

  self = Attempt(@start)
}

// Turning one ring counts as a single move, however many steps it's done in, and as none if the
// ring ends up where it was.
pub fn Attempt.play(edit self, move: Move) {
  claim @start == old @start and @rings.layout() == moved((old @rings).layout(), move)
  claim @moves.size <= old @moves.size + 1

  @rings.apply(move)
  :turn(player, steps) = move else {
    @moves.push(move)
    return
  }

  var total = steps
  if @moves.last() is some(:turn(last_player, last_steps)) and last_player == player {
    total += last_steps
    _ = @moves.pop()
    proof layout.turns_add_up(replayed(@start.layout(), @moves), player, last_steps, steps)
  }

  proof layout.whole_turn_is_none(replayed(@start.layout(), @moves), :turn(player, total))
  if total % @rings.beats() != 0 { @moves.push(:turn(player, total)) }
}
