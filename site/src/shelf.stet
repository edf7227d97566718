// The handmade puzzles that this browser knows, by their links' codes.
import json { Json }
import ./attempt { Bookmark }
import ./progress { Medal }

pub data Record { is_mine: Bool = false, medal: Medal? = none, bookmark: Bookmark = Bookmark {} }
pub Record is Json

// The records are in the order that they joined.
pub type Shelf { records: Map<Text, Record> = Map() }
pub Shelf is Json

pub fn Shelf.new() -> Shelf { Shelf {} }

pub fn Shelf.record(self, code: Str) -> Record { @records.get(code) else Record {} }

// The codes of those that are mine, won or unfinished, with the last to join first.
pub fn Shelf.listed(self) -> List<Text> {
  @records.keys().filter(code => @record(code) != Record {}).reversed()
}

pub fn Shelf.adopt(edit self, code: Str) { @put(code, Record { ..@record(code), is_mine: true }) }

pub fn Shelf.mark(edit self, code: Str, take bookmark: Bookmark) {
  @put(code, Record { ..@record(code), bookmark })
}

pub fn Shelf.award(edit self, code: Str, medal: Medal) {
  if @record(code).medal != some(:perfect) { @put(code, Record { ..@record(code), medal }) }
}

// One with nothing to keep leaves, so that it comes first if it joins again.
fn Shelf.put(edit self, code: Str, take record: Record) {
  if record == Record {} {
    @records.retain((other, _) => other != code)
  } else {
    @records[code] = record
  }
}
