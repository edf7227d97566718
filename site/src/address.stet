// How an address names a puzzle.
import router
import ./composer { Number }
import ./recipe { Recipe }
import ./songbook { Song }

pub type Address = numbered(Number) | handmade(code: Text)

// What the browser's address asks for. Whether a code is damaged is left to `Address.song`.
pub type Request = no_puzzle | puzzle(Address) | bad_number

pub fn Request.current() -> Request {
  Request.read(router.query("handmade"), router.query("puzzle"))
}

// Reads what follows `handmade=` and `puzzle=`.
fn Request.read(code: Str?, digits: Str?) -> Request {
  claim (result == :no_puzzle) == (code is none and digits is none)
  claim if code is some(text) { result is :puzzle(:handmade(named)) and named == text }

  // A numbered puzzle is opened by its own number, and by nothing else.
  claim every number: Number {
    (result == :puzzle(:numbered(number)))
      == (code is none and digits is some(text) and text.bytes.parse_digits(10) == some(number))
  }

  if code is some(text) { return :puzzle(:handmade(text)) }
  written = digits else return :no_puzzle
  parsed = written.bytes.parse_digits(10) else return :bad_number
  :puzzle(:numbered(Number.of(parsed) else return :bad_number))
}

// Returns none for a link that's damaged or forged.
pub fn Address.song(self) -> Song? {
  match self {
    :numbered(number) => composer.song(number)
    :handmade(code) => {
      written = try Recipe.from_code(code)
      Song {
        title: written.title,
        tip: "This tune was hidden by hand. Its link will give a friend the same puzzle.",
        puzzle: try written.puzzle(),
      }
    }
  }
}

pub fn Address.query(self) -> Href {
  match self {
    :numbered(number) => "?puzzle={number}"
    :handmade(code) => "?handmade={code}"
  }
}
