// Which puzzles have been solved, and how well.
import json { Json }
import ./composer { Number }

pub type Medal = found | perfect
pub Medal is Json

pub type Progress { medals: Map<Int, Medal> = Map() }
pub Progress is Json

pub fn Progress.new() -> Progress {
  claim every number: Int { result.medal(number) is none }

  Progress {}
}

pub fn Progress.medal(self, number: Int) -> Medal? { @medals.get(number) }

pub fn Progress.award(edit self, number: Int, medal: Medal) {
  claim @medal(number) is not none
  claim (@medal(number) == some(:perfect))
    == (medal == :perfect or old @medal(number) == some(:perfect))
  claim every other: Int { other == number or @medal(other) == old @medal(other) }

  if @medal(number) != some(:perfect) { @medals[number] = medal }
}

// Starts again from the first puzzle if there's none left.
pub fn Progress.first_unsolved(self) -> Number {
  claim every earlier in 1..result { @medal(earlier) is not none }
  claim @medal(result) is none
    or (result == 1 and every any_number: Number { @medal(any_number) is not none })

  var number = 1
  while @medals.has(number) { number += 1 }

  Number.of(number) else 1
}
