// Tunes, puzzles and answers that several files' tests use. None of this needs a page.
import ./composer { Number }
import ./geometry { Point, polar }
import ./hider
import ./music { Bar }
import ./recipe { Par, Recipe }
import ./rings { Move, Rings }
import ./solver

pub const lamb = "5..4..3..4..5..5..5....."

// Its characters mean something in an address or in HTML, or take several bytes.
pub const awkward_title = "Für Aiko & 友 #1 <b>?"

// These are the two links whose puzzles are written out in recipe.tests.
pub const aiko_code = "AQEEGFUJC0QKCzMJC0QKC1UJC1UKC1UJCwkKC0bDvHIgQWlrbyAmIOWPiw.4fa60bd4"
pub const heron_code = "AQEPIBEJDCIMCTMJDAkMCVUJDEQMCTMJIgkMCTMJDCIMCREJSGVyb24.caedeba6"

pub fn lamb_recipe(title: Str, par: Par) -> Recipe {
  hider.hide(title, music.read_tune(lamb), par, 1) catch _ { panic("Lamb can be hidden") }
}

pub fn link_to(recipe: Recipe) -> Text { "/?handmade={recipe.code()}" }

pub fn route_of(rings: Rings, tune: [Bar?]) -> List<Move> {
  solver.shortest_route(rings, tune) else panic("there's no route")
}

pub fn route_of_puzzle(number: Number) -> List<Move> {
  given = composer.song(number).puzzle
  route_of(given.start, given.tune)
}

// Where a hand takes hold of the fragment in a seat.
pub fn middle_of(rings: Rings, seat: Size) -> Point {
  pose = geometry.pose_of(rings, seat)
  polar(pose.angle, pose.radius)
}
