// How an address names a puzzle.
import ./composer { Number }
import ./recipe { Recipe }
import ./songbook { Song }

pub type Address = numbered(Number) | handmade(code: Text)

// Returns none for a link that's damaged or forged.
pub fn Address.song(self) -> Song? {
  match self {
    :numbered(number) => composer.song(number)
    :handmade(code) => {
      written = try Recipe.from_code(code)
      Song {
        title: written.title,
        tip: "This tune was hidden by hand. Its link will give a friend the same puzzle.",
        puzzle: try written.puzzle(),
      }
    }
  }
}

pub fn Address.query(self) -> Href {
  match self {
    :numbered(number) => "?puzzle={number}"
    :handmade(code) => "?handmade={code}"
  }
}
