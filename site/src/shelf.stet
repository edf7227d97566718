// The handmade puzzles that this browser knows, by their links' codes.
import json { Json }
import ./attempt { Bookmark }
import ./progress { Medal }

// All that's kept of one puzzle. Only a handmade one that was hidden in this browser `is_mine`.
pub data Record { is_mine: Bool = false, medal: Medal? = none, bookmark: Bookmark = Bookmark {} }
pub Record is Json

// The records are in the order that they joined. An empty one holds the place of a puzzle that was
// removed, so that it can be put back there whatever another tab has added or removed since.
pub type Shelf { records: Map<Text, Record> = Map() }
pub Shelf is Json

pub fn Shelf.new() -> Shelf { Shelf {} }

pub fn Shelf.record(self, code: Str) -> Record { @records.get(code) else Record {} }

// The codes of those that are mine, won or unfinished, with the last to join first.
pub fn Shelf.listed(self) -> List<Text> {
  claim every code: Text { result.has(code) == (@record(code) != Record {}) }
  claim every later in 0..result.size {
    every earlier in 0..later { result[earlier] != result[later] }
  }

  @records.keys().filter(code => @record(code) != Record {}).reversed()
}

pub fn Shelf.adopt(edit self, code: Str) {
  claim @record(code) == Record { ..old @record(code), is_mine: true }
  claim @differs_only_at(code, old self)

  @put(code, Record { ..@record(code), is_mine: true })
}

pub fn Shelf.mark(edit self, code: Str, take bookmark: Bookmark) {
  claim @record(code) == Record { ..old @record(code), bookmark }
  claim @differs_only_at(code, old self)

  @put(code, Record { ..@record(code), bookmark })
}

pub fn Shelf.award(edit self, code: Str, medal: Medal) {
  spec had = old @record(code)
  claim @record(code)
    == Record { ..had, medal: if had.medal == some(:perfect) { :perfect } else { medal } }
  claim @differs_only_at(code, old self)

  if @record(code).medal != some(:perfect) { @put(code, Record { ..@record(code), medal }) }
}

// One that's won or unfinished has to stay in the list.
pub fn Shelf.can_remove(self, code: Str) -> Bool { @record(code) == Record { is_mine: true } }

pub fn Shelf.remove(edit self, code: Str) -> Bool {
  spec had = old @record(code)
  claim result == (had.is_mine and had.medal is none and had.bookmark == Bookmark {})
  claim if result { @record(code) == Record {} } else { identical(self, old self) }
  claim @differs_only_at(code, old self) and @records.keys() == old @records.keys()

  // Whatever is removed, no win, star, move or hint is lost, or is left with no tile.
  claim every played: Text {
    was = (old self).record(played)
    if was.medal is not none or was.bookmark != Bookmark {} {
      @record(played) == was and @listed().has(played)
    }
  }

  if not @can_remove(code) { return false }
  @records[code] = Record {}
  true
}

// Undoes a removal, and keeps whatever another tab has done on that puzzle since.
pub fn Shelf.restore(edit self, code: Str) {
  claim @record(code) == Record { ..old @record(code), is_mine: true }
  claim @differs_only_at(code, old self)
  claim if old @records.has(code) { @records.keys() == old @records.keys() }

  @records[code] = Record { ..@record(code), is_mine: true }
}

spec fn Shelf.differs_only_at(self, code: Str, was: Shelf) -> Bool {
  every other: Text { other == code or @record(other) == was.record(other) }
}

// One with nothing to keep leaves. It comes first if it joins again, as does one that was removed.
fn Shelf.put(edit self, code: Str, take record: Record) {
  if record == @record(code) { return }
  if record == Record {} or @record(code) == Record {} {
    @records.retain((other, _) => other != code)
  }

  if record != Record {} { @records[code] = record }
}
