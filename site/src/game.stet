// The puzzle that's open, and what has been done to it.
import router
import storage
import extra/undo
import ./attempt { Attempt }
import ./composer { Number }
import ./likeness { Likeness }
import ./music
import ./progress { Medal, Progress }
import ./rings { Move }
import ./solver

live progress = storage.slot("third-melody.progress", Progress())

pub var number: Number = number_in_address() else @progress.value.first_unsolved()
pub var song = composer.song(@number)
var attempt = Attempt(@song.puzzle.start)
var history = undo.History<Attempt>.new()

// The seat of the fragment that has been picked up, to be reversed or traded.
pub var picked: Size? = none

// The move that a drag would make. It's seen and heard, but doesn't count until it's let go.
pub var trial: Move? = none

pub live tune = @song.puzzle.tune

pub live par =
  (solver.shortest_route(@song.puzzle.start, @tune) else panic("every puzzle has an answer")).size

pub live settled_rings = @attempt.rings
pub live rings = if @trial is some(move) { @settled_rings.after([move]) } else { @settled_rings }
pub live strokes = @rings.strokes()
pub live likeness = Likeness(@strokes, @tune)
pub live is_solved = music.produces(@settled_rings.strokes(), @tune)
pub live move_count = @attempt.moves.size
pub live can_undo = @history.can_undo()
pub live can_redo = @history.can_redo()

pub fn medal(puzzle_number: Int) -> Medal? { @progress.value.medal(puzzle_number) }

fn number_in_address() -> Number? { Number.of(try router.query("puzzle")?.to_int()) }

pub fn open(chosen: Number) {
  @number = chosen
  @song = composer.song(chosen)
  @attempt = Attempt(@song.puzzle.start)
  @history.clear()
  put_down()
  router.replace("?puzzle={chosen}")
}

pub fn open_next() { open(Number.of(@number + 1) else 1) }

pub fn play(move: Move) {
  @history.change(edit @attempt, it => it.play(move))
  put_down()
  if @is_solved { record_win() }
}

fn record_win() {
  solved = @number
  earned: Medal = if @move_count == @par { :perfect } else { :found }
  @progress.change(it => it.award(solved, earned))
}

// Picks a fragment up. If one is up already, it's reversed by a second press, or traded by a press
// on the other ring.
pub fn press(seat: Size) {
  match @picked {
    some(held) if held == seat => play(:reverse(seat))
    some(held) if @rings.allows(:trade(held, seat)) => play(:trade(held, seat))
    else => @picked = seat
  }
}

pub fn try_out(move: Move?) {
  @picked = none
  @trial = move
}

pub fn put_down() {
  @picked = none
  @trial = none
}

pub fn reverse_picked() {
  if @picked is some(seat) { play(:reverse(seat)) }
}

pub fn undo_move() {
  @history.undo(edit @attempt)
  put_down()
}

pub fn redo_move() {
  @history.redo(edit @attempt)
  put_down()
}

pub fn start_over() {
  start = @song.puzzle.start
  @history.change(edit @attempt, it => it = Attempt(start))
  put_down()
}
