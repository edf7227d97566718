// Hides a tune that a player has written, in a start that's as hard as they asked for.
import random
import ./composer
import ./music { Bar, Player, Tune }
import ./puzzle
import ./recipe { Length, Par, Recipe }
import ./rings { Move, Rings }
import ./solver

// How many moves are tried before settling for an easier start.
const most_tries = 300

pub type Refusal = no_notes | all_one_players(Player) | always_produced

// The recipe's par is less than `par` if no start was found that's so hard.
pub fn hide(title: Str, tune: [Bar?], par: Par, seed: Int) -> Recipe {
  require Length.of(tune.size) is not none
  spec is_outers = any pulse in 0..tune.size { pulse % 2 == 0 and tune[pulse] is not none }
  spec is_inners = any pulse in 0..tune.size { pulse % 2 == 1 and tune[pulse] is not none }
  claim if succeeds { result.title == title and result.tune == tune }
  claim (fails :no_notes) == (not is_outers and not is_inners)
  claim (fails :all_one_players(:outer)) == (is_outers and not is_inners)
  claim (fails :all_one_players(:inner)) == (is_inners and not is_outers)

  has_outer = music.has_note_for(tune, :outer)
  has_inner = music.has_note_for(tune, :inner)
  if not has_outer and not has_inner { fail Refusal.no_notes }
  if not has_inner { fail Refusal.all_one_players(:outer) }
  if not has_outer { fail Refusal.all_one_players(:inner) }

  var rng = random.new(seed)
  descant = composer.draw_descant(edit rng, 8)
  answer = puzzle.fill_rests(tune, descant, recipe.fragment_size(tune.size))
  var moves = moves_of(answer)
  rng.shuffle(edit moves)

  // Where no one move loses the tune, no number of moves does.
  first = moves.first_where(move => not music.produces(answer.after([move]).strokes(), tune))
    else fail Refusal.always_produced

  // A move adds one to the par at most, so this can't overshoot. It keeps moves that add nothing,
  // since they may lead on to one that does.
  var start = answer.after([first]), reached = 1
  for _ in 0..most_tries {
    if reached == par { break }
    tried = start.after([moves[rng.below(moves.size)]])
    route = solver.shortest_route(tried, tune) else panic("a scramble can be undone")
    if route.size >= reached { (start, reached) = (tried, route.size) }
  }

  turn = start.turn_of(:inner)
  bars = start.after([:turn(:inner, -turn)]).strokes().map(stroke => stroke.bar)
  Recipe { title, par: reached, tune, bars, turn: u8(turn) }
}

// Turning the outer ring would hide nothing that turning the inner one can't.
fn moves_of(rings: Rings) -> List<Move> {
  var moves = List<Move>()
  for steps in 1..rings.beats() { moves.push(:turn(:inner, steps)) }
  for seat in 0..rings.fragments.size { moves.push(:reverse(seat)) }
  for outer in 0..rings.per_ring() {
    for inner in 0..rings.per_ring() { moves.push(:trade(outer, rings.per_ring() + inner)) }
  }

  moves
}
