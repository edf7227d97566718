// Books a stroke every 115 ms, 80 ms ahead, while the audio clock reads these times.
fn starts(audio_times: [Int]) -> List<Int?> {
  var clock = AudioClock(), found = List<Int?>()
  for pulse, audio in audio_times {
    page = 7000 + 115 * pulse
    start = clock.book(1000 * (page + 80), Reading { page: 1000 * page, audio: 1000 * audio })
    found.push(start.map(micros => micros / 1000))
  }

  found
}

test "the pulse stays even though the audio clock moves in jerks" {
  expect starts([0, 90, 240, 300, 500]) == [80, 195, 310, 425, 540]
}

test "the offset is taken afresh once the clocks are over 50 ms apart, either way" {
  expect starts([0, 165, 281, 396]) == [80, 195, 361, 476]
  expect starts([0, 65, 179, 294]) == [80, 195, 259, 374]
}

test "strokes are refused while the audio clock stands still, and then go on evenly" {
  expect starts([0, 115, 115, 115, 120, 235, 350]) == [80, 195, none, none, none, 315, 430]
}

test "a doubled note starts with its stroke, and a new performance may begin just after one" {
  var clock = AudioClock()
  now = Reading { page: 9_000_000, audio: 0 }
  expect clock.book(9_080_000, now) == 80_000 and clock.book(9_080_000, now) == 80_000
  expect clock.book(9_090_000, Reading { page: 9_010_000, audio: 0 }) == 90_000
}

test "steady audio gets every stroke, evenly, whatever its blocks" (block_ms: u8, head_start: u8) {
  block = 1000 * (1 + Int(block_ms))
  var clock = AudioClock(), booked = List<Int>()
  for pulse in 0..100 {
    page = 115_000 * pulse
    audio = (page + 1000 * Int(head_start)) / block * block
    start = clock.book(page + 80_000, Reading { page, audio, block })
    expect start is not none
    booked.push(start else return)
  }

  // Each long gap books the strokes over 80 ms further ahead, until that's more than a block.
  gaps = List.filled_by(99, pulse => booked[pulse + 1] - booked[pulse])
  expect gaps.min() == 115_000 and gaps.count(gap => gap > 115_000) <= block / 80_000
}

// The delay is 230 ms, and the audio clock moves in blocks of 20.
fn delayed(page_ms: Int, audio_ms: Int) -> Reading {
  Reading { page: 1000 * page_ms, audio: 1000 * audio_ms, block: 20_000, delay: 230_000 }
}

test "a stroke is heard just as the delay passes, even partway through a block" {
  var clock = AudioClock()
  expect clock.book(80_000, delayed(0, 0)) == 80_000
  expect clock.is_on_its_way(80_000, delayed(309, 300))
  expect not clock.is_on_its_way(80_000, delayed(310, 300))
}

test "a stroke that's caught in a dropout waits for it, even once the next has been booked" {
  var clock = AudioClock()
  expect clock.book(80_000, delayed(0, 0)) == 80_000
  expect clock.is_on_its_way(80_000, delayed(500, 0))
  expect clock.book(680_000, delayed(600, 100)) == 180_000
  expect clock.is_on_its_way(80_000, delayed(809, 300))
  expect not clock.is_on_its_way(80_000, delayed(820, 320))
  expect clock.is_on_its_way(680_000, delayed(820, 320))
}
