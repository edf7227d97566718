// What the browser keeps of each puzzle. Other files see one Record for any address, and only this
// one knows that a numbered puzzle's is saved in two parts, apart from the handmade ones.
import storage
import ./address { Address }
import ./attempt { Bookmark }
import ./composer { Number }
import ./progress { Medal, Progress }
import ./recipe { Recipe }
import ./shelf { Record, Shelf }
import ./songbook

live progress = storage.slot("third-melody.progress", Progress())
live bookmarks = storage.slot("third-melody.bookmarks", Map<Int, Bookmark>())
live handmade = storage.slot("third-melody.handmade", Shelf())

pub fn of(address: Address) -> Record {
  match address {
    :numbered(number) => Record {
      medal: @progress.value.medal(number),
      bookmark: @bookmarks.value.get(number) else Bookmark {},
    }
    :handmade(code) => @handmade.value.record(code)
  }
}

pub fn award(address: Address, medal: Medal) {
  match address {
    :numbered(number) => @progress.change(it => it.award(number, medal))
    :handmade(code) => @handmade.change(it => it.award(code, medal))
  }
}

// Changes the newest that's saved, which may be another tab's.
pub fn change_bookmark(address: Address, change: pure fn(edit Bookmark)) {
  match address {
    :numbered(number) => @bookmarks.change(it => {
      edit bookmark = it.get_or_insert(number, Bookmark {})
      change(edit bookmark)
      if not bookmark.is_unfinished() { _ = it.swap_remove(number) }
    })
    :handmade(code) => @handmade.change(it => {
      var bookmark = it.record(code).bookmark
      change(edit bookmark)
      it.mark(code, bookmark)
    })
  }
}

// A page that has been asleep may not have heard what was saved meanwhile.
pub fn read_bookmarks_again() {
  @bookmarks.read_again()
  @handmade.read_again()
}

pub fn adopt(code: Str) { @handmade.change(it => it.adopt(code)) }

pub fn can_remove(code: Str) -> Bool { @handmade.value.can_remove(code) }

// Returns false if another tab has just played it, or removed it.
pub fn remove(code: Str) -> Bool { @handmade.change(it => it.remove(code)) }

pub fn restore(code: Str) { @handmade.change(it => it.restore(code)) }

pub fn first_unsolved() -> Number { @progress.value.first_unsolved() }

pub data Listed { key code: Text, recipe: Recipe }

// These two are what the list has under the songbook. It leaves out a code that can't be read.
pub live listed_handmade = @handmade.value.listed()
  .filter_map(code => { Listed { code, recipe: try Recipe.from_code(code) } })

pub live played_compositions = @progress.value.played_after(
  songbook.songs.size,
  @bookmarks.value.filter((_, bookmark) => bookmark.is_unfinished()).keys(),
)
