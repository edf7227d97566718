// Turns the page's times into the audio's. Every time here is in microseconds.

// The audio clock moves in jerks, so following it closely would make the pulse uneven. The offset
// between the clocks is kept until they've drifted this far apart.
const most_drift = 50_000

// Two strokes that are closer than this begin to sound like one.
const least_gap = 50_000

// What the two clocks say at one moment. The audio's moves a `block` at a time.
pub data Reading { page: Int, audio: Int, block: Size = 0 }

// A stroke that's `due` on the page's clock, and `start`s on the audio's.
data Booking { due: Int, start: Int }

// `offset` is the audio clock's time less the page's.
pub type AudioClock { offset: Int = 0, latest: Booking? = none }

pub fn AudioClock.new() -> AudioClock { AudioClock {} }

// When to start a stroke that's still to come. The audio clock can stand still, as it does while
// headphones wake up. Strokes would then pile up on one moment, so this returns none for those.
pub fn AudioClock.book(edit self, due: Int, now: Reading) -> Int? {
  require due > now.page

  claim if result is some(start) {
    @latest == Booking { due, start }
      and start >= now.audio
      and ((start - now.audio) - (due - now.page)).abs() <= 50_000
  }

  // Strokes that are due apart never sound together.
  claim if result is some(start) and old @latest is some(before) {
    start - before.start >= min(due - before.due, 50_000)
  }

  // While the audio keeps time, in however large blocks, no stroke is refused or hurried. Each one
  // keeps the pulse exactly, unless the audio has already passed its place.
  claim if old @latest is some(before) and due >= before.due and keeps_time(before, now) {
    on_the_pulse = before.start + (due - before.due)
    result is some(start) and start == on_the_pulse
      or result is not none and on_the_pulse < now.audio
  }

  // A stroke is skipped only while the audio has yet to get past the one before.
  claim if result is none {
    @latest == old @latest and @latest is some(before) and now.audio < before.start + 50_000
  }

  offset = now.audio - now.page
  if (offset - @offset).abs() > most_drift { @offset = offset }
  start = max(due + @offset, now.audio)
  if @latest is some(before) and start - before.start < min(due - before.due, least_gap) {
    return none
  }

  @latest = Booking { due, start }
  start
}

// Since this booking, the clocks have come apart by no more than a block and 50 ms.
spec fn keeps_time(before: Booking, now: Reading) -> Bool {
  ((now.audio - before.start) - (now.page - before.due)).abs() <= now.block + 50_000
}
