// Turns the page's times into the audio's, and says when a stroke has been heard. Every time here
// is in microseconds.

// The audio clock moves in jerks, so following it closely would make the pulse uneven. Each stroke
// is timed from the one before, until the clocks have drifted apart by a block and this much more.
const most_drift = 50_000

// Two strokes that are closer than this begin to sound like one.
const least_gap = 50_000

// What the two clocks say at one moment. The audio's moves a `block` at a time. The browser reports
// that sound takes this `delay` to reach the listener, which is 0 if it reports none.
pub data Reading { page: Int, audio: Int, block: Size = 0, delay: Size = 0 }

// A stroke that's `due` on the page's clock, and `start`s on the audio's.
data Booking { due: Int, start: Int }

pub type AudioClock { latest: Booking? = none, unheard: List<Booking> = [] }

pub fn AudioClock.new() -> AudioClock { AudioClock {} }

// When to start a stroke that's still to come. The audio clock can stand still, as it does while
// headphones wake up. Strokes would then pile up on one moment, so this returns none for those.
pub fn AudioClock.book(edit self, due: Int, now: Reading) -> Int? {
  require due > now.page

  claim if result is some(start) {
    @latest == Booking { due, start }
      and start >= now.audio
      and ((start - now.audio) - (due - now.page)).abs() <= now.block + 50_000
  }

  // Strokes that are due apart never sound together.
  claim if result is some(start) and old @latest is some(before) {
    start - before.start >= min(due - before.due, 50_000)
  }

  // While the audio keeps time, in however large blocks, no stroke is refused or hurried. Each one
  // keeps the pulse exactly, unless the audio has already passed its place.
  claim if old @latest is some(before) and keeps_time(before, now) {
    on_the_pulse = before.start + (due - before.due)
    if on_the_pulse >= now.audio { result == some(on_the_pulse) } else { result is not none }
  }

  // A stroke is refused only while the audio has yet to get past the one before.
  claim if result is none {
    @latest == old @latest and @latest is some(before) and now.audio < before.start + 50_000
  }

  claim @unheard == match result {
    some(start) => old @unheard + [Booking { due, start }]
    none => old @unheard
  }

  var start = now.audio + (due - now.page)
  if @latest is some(before) {
    gap = due - before.due
    even = before.start + gap
    if even >= now.audio and (even - start).abs() <= now.block + most_drift { start = even }
    if start - before.start < min(gap, least_gap) { return none }
  }

  @latest = Booking { due, start }
  @unheard.push(Booking { due, start })
  start
}

// Whether the listener has yet to hear the music up to `due`, a time that the page has reached.
pub fn AudioClock.is_on_its_way(edit self, due: Int, now: Reading) -> Bool {
  spec earlier = (old @unheard).filter(stroke => stroke.due <= due)
  claim if now.delay == 0 { not result }

  // Nothing is heard until the delay has passed on both clocks, as nearly as the audio's can tell.
  claim if now.delay > 0 and not result {
    now.page >= due + now.delay
      and every stroke in earlier { now.audio + now.block >= stroke.start + now.delay }
  }

  // It isn't kept waiting after that.
  claim if result {
    now.page < due + now.delay or any stroke in earlier { now.audio < stroke.start + now.delay }
  }

  claim every stroke in old @unheard { @unheard.has(stroke) == (result or stroke.due > due) }

  is_held_up = @unheard.any(stroke => stroke.due <= due and stroke.is_held_up(now))
  if now.delay > 0 and (now.page < due + now.delay or is_held_up) { return true }
  @unheard.retain(stroke => stroke.due > due)
  false
}

// The audio clock's jerks would make the picture uneven, so it counts only if it's behind.
fn Booking.is_held_up(self, now: Reading) -> Bool {
  played_for = now.audio - @start
  played_for < now.delay and played_for + now.block < now.page - @due
}

// Since this booking, the clocks have come apart by no more than a block and 50 ms.
spec fn keeps_time(before: Booking, now: Reading) -> Bool {
  ((now.audio - before.start) - (now.page - before.due)).abs() <= now.block + 50_000
}
