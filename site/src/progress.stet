// Which puzzles have been solved, and how well.
import json { Json }
import ./composer { Number }

pub type Medal = found | perfect
pub Medal is Json

pub type Progress { medals: Map<Int, Medal> = Map() }
pub Progress is Json

pub fn Progress.new() -> Progress {
  claim every number: Int { result.medal(number) is none }

  Progress {}
}

pub fn Progress.medal(self, number: Int) -> Medal? { @medals.get(number) }

pub fn Progress.award(edit self, number: Int, medal: Medal) {
  claim @medal(number) is not none
  claim (@medal(number) == some(:perfect))
    == (medal == :perfect or old @medal(number) == some(:perfect))
  claim every other: Int { other == number or @medal(other) == old @medal(other) }

  if @medal(number) != some(:perfect) { @medals[number] = medal }
}

// Starts again from the first puzzle if there's none left.
pub fn Progress.first_unsolved(self) -> Number {
  claim every earlier in 1..result { @medal(earlier) is not none }
  claim @medal(result) is none
    or (result == 1 and every any_number: Number { @medal(any_number) is not none })

  var number = 1
  while @medals.has(number) { number += 1 }

  Number.of(number) else 1
}

// The puzzles past `last_written` that have a win or are unfinished, by rising number.
pub fn Progress.played_after(self, last_written: Int, unfinished: [Int]) -> List<Number> {
  claim every number: Number {
    result.has(number)
      == (number > last_written and (@medal(number) is not none or unfinished.has(number)))
  }

  claim every at in 1..result.size { result[at - 1] < result[at] }

  saved = @medals.keys() + unfinished
  var played = List<Number>()
  for at, key in saved {
    invariant every number: Number {
      played.has(number) == (number > last_written and saved[..at].has(number))
    }

    invariant every later in 0..played.size {
      every earlier in 0..later { played[earlier] != played[later] }
    }

    number = Number.of(key) else continue
    if number > last_written and not played.has(number) { played.push(number) }
  }

  played.sorted()
}

// The first number from `drawn` on that isn't listed, or `drawn` itself if there's none.
pub fn first_unlisted(drawn: Number, listed: [Number]) -> Number {
  claim result >= drawn
  claim not listed.has(result) or every later: Number { later < drawn or listed.has(later) }

  var number = drawn
  while listed.has(number) { number = Number.of(number + 1) else return drawn }

  number
}
