// One try at a puzzle: the rings as they are now, and the moves that led there.
import json { Json }
import ./layout { is_legal, moved, replayed }
import ./music
import ./puzzle { Puzzle }
import ./rings { Move, Rings }

// Where an unfinished puzzle was left.
pub data Bookmark { moves: List<Move> = [], was_helped: Bool = false }
pub Bookmark is Json

// Follows a press that took one tab from `before` to `now`. Another tab may have saved these moves.
pub fn Bookmark.follow(
  edit self,
  before: Attempt,
  now: Attempt,
  is_solved: Bool,
  was_helped: Bool,
) {
  spec has_moved = now.rings != before.rings
  claim if has_moved and is_solved { self == Bookmark {} }
  claim if has_moved and not is_solved {
    @moves == now.moves and @was_helped == (old @was_helped or was_helped)
  }

  claim if not has_moved and old @moves == before.moves { @moves == now.moves }

  // A press that moves nothing costs no other tab its moves, and only a win makes up for a hint.
  claim has_moved or @moves == old @moves or old @moves == before.moves
  claim if not has_moved and now.moves == before.moves { self == old self }
  claim if old @was_helped and not @was_helped { has_moved and is_solved }

  if now.rings == before.rings {
    // Start over can clear moves that cancel out.
    if @moves == before.moves { @moves = now.moves }
  } else if is_solved {
    self = Bookmark {}
  } else {
    self = Bookmark { moves: now.moves, was_helped: @was_helped or was_helped }
  }
}

pub type Attempt { start: Rings, pub readonly rings: Rings, pub readonly moves: List<Move> = [] }
  // The moves that are counted lead to the rings that are shown, so none of them is free.
  claim @rings.layout() == replayed(@start.layout(), @moves)

pub fn Attempt.new(take start: Rings) -> Attempt {
  claim result.start == start and result.moves.is_empty()

  Attempt { start, rings: start }
}

// Takes up a puzzle where some saved moves left it. It starts afresh if they solve it, or if they
// can't have been made on it.
pub fn Attempt.resume(puzzle: Puzzle, moves: [Move]) -> Attempt {
  spec seats = puzzle.start.fragments.size
  spec are_sound = every move in moves { is_legal(move, seats) and is_modest(move) }
  claim result.start == puzzle.start
  claim not music.hides(result.rings.strokes(), puzzle.tune)
  claim if are_sound and not music.hides(puzzle.start.after(moves).strokes(), puzzle.tune) {
    result.moves == moves
  }

  start = puzzle.start
  if not moves.all(move => start.allows(move) and is_modest(move)) { return Attempt(start) }
  rings = start.after(moves)
  if music.produces(rings.strokes(), puzzle.tune) { return Attempt(start) }
  Attempt { start, rings, moves }
}

// No hand turns a ring by billions of steps, and a damaged number could overflow.
fn is_modest(move: Move) -> Bool {
  claim result or move is :turn(_, steps) and steps.abs() > 2_000_000_000

  if move is :turn(_, steps) { i32.of(steps) is not none } else { true }
}

pub fn Attempt.start_over(edit self) {
  claim @start == old @start and @moves.is_empty()

  self = Attempt(@start)
}

// Turning one ring counts as a single move, however many steps it's done in, and as none if the
// ring ends up where it was.
pub fn Attempt.play(edit self, move: Move) {
  claim @start == old @start and @rings.layout() == moved((old @rings).layout(), move)
  claim @moves.size <= old @moves.size + 1

  @rings.apply(move)
  :turn(player, steps) = move else {
    @moves.push(move)
    return
  }

  var total = steps
  if @moves.last() is some(:turn(last_player, last_steps)) and last_player == player {
    total += last_steps
    _ = @moves.pop()
    proof layout.turns_add_up(replayed(@start.layout(), @moves), player, last_steps, steps)
  }

  proof layout.whole_turn_is_none(replayed(@start.layout(), @moves), :turn(player, total))
  if total % @rings.beats() != 0 { @moves.push(:turn(player, total)) }
}
