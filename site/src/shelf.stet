// The handmade puzzles that this browser knows, by their links' codes.
import json { Json }
import ./attempt { Bookmark }
import ./progress { Medal }

pub data Record { is_mine: Bool = false, medal: Medal? = none, bookmark: Bookmark = Bookmark {} }
pub Record is Json

// The records are in the order that they joined.
pub type Shelf { records: Map<Text, Record> = Map() }
pub Shelf is Json

pub fn Shelf.new() -> Shelf { Shelf {} }

pub fn Shelf.record(self, code: Str) -> Record { @records.get(code) else Record {} }

// The codes of those that are mine, won or unfinished, with the last to join first.
pub fn Shelf.listed(self) -> List<Text> {
  claim every code: Text { result.has(code) == (@record(code) != Record {}) }
  claim every later in 0..result.size {
    every earlier in 0..later { result[earlier] != result[later] }
  }

  @records.keys().filter(code => @record(code) != Record {}).reversed()
}

pub fn Shelf.adopt(edit self, code: Str) {
  claim @record(code) == Record { ..old @record(code), is_mine: true }
  claim @differs_only_at(code, old self)

  @put(code, Record { ..@record(code), is_mine: true })
}

pub fn Shelf.mark(edit self, code: Str, take bookmark: Bookmark) {
  claim @record(code) == Record { ..old @record(code), bookmark }
  claim @differs_only_at(code, old self)

  @put(code, Record { ..@record(code), bookmark })
}

pub fn Shelf.award(edit self, code: Str, medal: Medal) {
  spec had = old @record(code)
  claim @record(code)
    == Record { ..had, medal: if had.medal == some(:perfect) { :perfect } else { medal } }
  claim @differs_only_at(code, old self)

  if @record(code).medal != some(:perfect) { @put(code, Record { ..@record(code), medal }) }
}

spec fn Shelf.differs_only_at(self, code: Str, was: Shelf) -> Bool {
  every other: Text { other == code or @record(other) == was.record(other) }
}

// One with nothing to keep leaves, so that it comes first if it joins again.
fn Shelf.put(edit self, code: Str, take record: Record) {
  if record == Record {} {
    @records.retain((other, _) => other != code)
  } else {
    @records[code] = record
  }
}
