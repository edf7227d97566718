// How an address names a puzzle.
import ./composer { Number }
import ./recipe { Recipe }
import ./songbook { Song }

pub type Address = numbered(Number) | handmade(code: Text) | misnumbered(text: Text)

// Reads what follows `handmade=` and `puzzle=`. Returns none if the address names no puzzle.
pub fn Address.read(code: Str?, digits: Str?) -> Address? {
  claim (result is none) == (code is none and digits is none)
  claim if code is some(text) { result is some(:handmade(named)) and named == text }

  // A numbered puzzle is opened by its own number, and by nothing else.
  claim every number: Number {
    (result == some(:numbered(number)))
      == (code is none and digits is some(text) and text.bytes.parse_digits(10) == some(number))
  }

  if code is some(text) { return :handmade(text) }
  written = try digits
  parsed = written.bytes.parse_digits(10) else return :misnumbered(written)
  :numbered(Number.of(parsed) else return :misnumbered(written))
}

// Returns none for a link that's damaged or forged.
pub fn Address.song(self) -> Song? {
  match self {
    :numbered(number) => composer.song(number)
    :handmade(code) => {
      written = try Recipe.from_code(code)
      Song {
        title: written.title,
        tip: "This tune was hidden by hand. Its link will give a friend the same puzzle.",
        puzzle: try written.puzzle(),
      }
    }
    :misnumbered(_) => none
  }
}

pub fn Address.query(self) -> Href {
  match self {
    :numbered(number) => "?puzzle={number}"
    :handmade(code) => "?handmade={code}"
    :misnumbered(text) => "?puzzle={text}"
  }
}
