// The puzzle that's open, and what has been done to it.
import extra/undo
import ./address { Address, Request }
import ./attempt { Attempt, Change }
import ./hints
import ./likeness { Likeness }
import ./music
import ./records
import ./rings { Move }
import ./solver
import ./songbook { Song }

// This is none if `puzzle=` has a bad number.
pub var address: Address? = match Request.current() {
  :no_puzzle => :numbered(records.first_unsolved())
  :puzzle(asked) => asked
  :bad_number => none
}

live song_at_address = @address?.song()

data OpenPuzzle { address: Address, song: Song, attempt: Attempt, was_helped: Bool }

var open_puzzle: OpenPuzzle? = resume()

// A damaged link opens no puzzle. The board isn't drawn then, and any task that reads the puzzle
// has to wait until this is false.
pub live is_damaged = @open_puzzle is none
live current = @open_puzzle else panic("a damaged link has no puzzle")

var history = undo.History<Attempt>.new()

// The seat of the fragment that has been picked up, to be reversed or traded.
pub var picked: Size? = none

// The move that a drag would make. It's seen and heard, but doesn't count until it's let go.
pub var trial: Move? = none

// Whether the rings have been changed since the puzzle was opened, even if only to change back.
pub var has_moved = false

pub var hint: Move? = none

pub live song = @current.song
pub live was_helped = @current.was_helped
pub live tune = @song.puzzle.tune
pub live par = solver.par(@song.puzzle)
pub live settled_rings = @current.attempt.rings
pub live rings = if @trial is some(move) { @settled_rings.after([move]) } else { @settled_rings }
pub live strokes = @rings.strokes()
pub live likeness = Likeness(@strokes, @tune)
pub live is_solved = music.produces(@settled_rings.strokes(), @tune)
pub live move_count = @current.attempt.moves.size
pub live can_undo = @history.can_undo()
pub live can_redo = @history.can_redo()

// Takes up the puzzle at the address where it was left.
fn resume() -> OpenPuzzle? {
  (at, found) = (try @address, try @song_at_address)
  left = records.of(at).bookmark
  OpenPuzzle {
    address: at,
    song: found,
    attempt: Attempt.resume(found.puzzle, left.moves),
    was_helped: left.was_helped,
  }
}

// Views open a puzzle through navigation.stet, which starts its tune too.
pub fn take_up(address: Address?) {
  @address = address
  @open_puzzle = resume()
  @history.clear()
  @has_moved = false
  @hint = none
  put_down()
}

pub fn play(move: Move) {
  var attempt = @current.attempt
  @history.change(edit attempt, it => it.play(move))
  settle(attempt, played: move)
}

pub fn undo_move() {
  var attempt = @current.attempt
  @history.undo(edit attempt)
  settle(attempt)
}

pub fn redo_move() {
  var attempt = @current.attempt
  @history.redo(edit attempt)
  settle(attempt)
}

pub fn start_over() {
  var attempt = @current.attempt
  @history.change(edit attempt, it => it.start_over())
  settle(attempt)
}

// Follows every press that may have changed the attempt. Only a move that's `played` can earn a win
// or keep a hint.
fn settle(take now: Attempt, played: Move? = none) {
  before = @current.attempt
  @open_puzzle = OpenPuzzle { ..@current, attempt: now }
  @has_moved = true
  @hint = match (@hint, played) {
    (some(hint), some(move)) if not @is_solved => hints.left_after(hint, move, now.rings)
    else => none
  }

  put_down()

  // A win clears the bookmark, so the puzzle can be played again for a star. The win is saved
  // first, so a handmade puzzle keeps its place in the list.
  if played is not none and @is_solved { record_win() }
  change = Change { before, now, is_solved: @is_solved, was_helped: @was_helped }
  records.change_bookmark(@current.address, it => it.follow(change))
}

pub fn ask_for_hint() {
  if @is_solved { return }
  @hint = hints.next_move(@settled_rings, @tune)
  count_help()
  put_down()
  records.change_bookmark(@current.address, it => it.was_helped = true)
}

fn count_help() { @open_puzzle = OpenPuzzle { ..@current, was_helped: true } }

fn record_win() {
  // The hint may have been taken in another tab.
  if records.of(@current.address).bookmark.was_helped { count_help() }
  is_perfect = @move_count == @par and not @was_helped
  records.award(@current.address, if is_perfect { :perfect } else { :found })
}

// Picks a fragment up. If one is up already, it's reversed by a second press, or traded by a press
// on the other ring.
pub fn press(seat: Size) {
  match @picked {
    some(held) if held == seat => play(:reverse(seat))
    some(held) if @rings.allows(:trade(held, seat)) => play(:trade(held, seat))
    else => @picked = seat
  }
}

pub fn try_out(move: Move?) {
  @picked = none
  @trial = move
}

pub fn put_down() {
  @picked = none
  @trial = none
}

pub fn reverse_picked() {
  if @picked is some(seat) { play(:reverse(seat)) }
}
