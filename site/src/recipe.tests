import ./samples { lamb }

// Fills the rests with 9s, and turns the inner ring.
fn recipe_of(notes: Str, turn: u8 = 4, par: Par = 1, title: Str = "Lamb") -> Recipe {
  tune = music.read_tune(notes)
  Recipe { title, par, tune, bars: tune.map(note => note else 9), turn }
}

fn handout(code: Str) -> Text {
  recipe = Recipe.from_code(code) else return "unreadable"
  given = recipe.puzzle() else return "refused"
  tune = given.tune.map(note => note.map(bar => "{bar}") else ".").join("")
  strokes = given.start.strokes().map(stroke => "{stroke.bar}").join(" ")
  "{recipe.title}: {tune} in {strokes}, by {given.start.fragment_size}s, par {solver.par(given)}"
}

// People keep links, and wins are saved by their codes. So if one of these fails, mend the reader
// and leave the expected values alone. These codes were written by a separate program.
test handout {
  "AQEEGFUJC0QKCzMJC0QKC1UJC1UKC1UJCwkKC0bDvHIgQWlrbyAmIOWPiw.4fa60bd4" => "Für Aiko & 友: 5..4..3..4..5..5..5..... in 5 11 11 9 10 9 3 11 11 9 10 4 5 11 11 9 10 4 5 11 11 9 10 5, by 3s, par 1"
  "AQEPIBEJDCIMCTMJDAkMCVUJDEQMCTMJIgkMCTMJDCIMCREJSGVyb24.caedeba6"    => "Heron: 1..2..3.....5..4..3.2...3..2..1. in 1 2 12 9 12 9 3 9 12 9 12 9 5 4 12 9 12 9 3 9 2 9 12 9 3 2 12 9 12 9 1 9, by 4s, par 1"
}

test "a code gives back its title, whatever that is, and needs no escaping" (title: Text) {
  recipe = recipe_of(lamb, title: title)
  expect Recipe.from_code(recipe.code()) == recipe
  expect recipe.code().bytes.all(c => c is 'a'..='z' | 'A'..='Z' | '0'..='9' | '-' | '_' | '.')
}

test "a title has up to 40 characters, however many bytes each one takes" {
  letter = each("a", "友", "e\u{301}", "👩‍👩‍👧‍👦")
  expect recipe_of(lamb, title: letter.repeat(40)).puzzle() is not none
  expect recipe_of(lamb, title: letter.repeat(41)).puzzle() is none
}

test "a forged puzzle that breaks a rule is refused" {
  honest = recipe_of(lamb)
  expect honest.puzzle() is not none
  forged = each(
    recipe_of(lamb, turn: 0),
    recipe_of(lamb, turn: 16),
    recipe_of(lamb, par: 2),
    recipe_of(lamb, title: " \u{3000}"),
    recipe_of(".".repeat(24)),
    Recipe { ..honest, tune: music.read_tune("1" + lamb[1..]) },
    Recipe { ..honest, bars: honest.bars.map(bar => min(bar, 5)) },
    Recipe { ..honest, tune: honest.bars.map(bar => some(bar)) },
  )

  expect forged.puzzle() is none
}

test "a forged puzzle that's all one player's is refused, though its par is true" {
  var forged = recipe_of("5.4.3.4.5.5.5...........", turn: 0)
  forged.bars.swap(0, 4)
  expect solver.shortest_route(forged.start(), forged.tune)?.size == 1
  expect forged.puzzle() is none
}

test "forged bytes are refused, or are the only way of writing their recipe" (at: u8, byte: u8) {
  var bytes = seal.unseal(recipe_of(lamb).code()) else panic("it was just sealed")
  bytes[at % bytes.size] = byte
  for code in [seal.seal(bytes), seal.seal(bytes[..at % bytes.size])] {
    recipe = Recipe.from_code(code) else continue
    expect recipe.code() == code
    if recipe.puzzle() is some(given) { expect solver.par(given) == recipe.par }
  }
}
