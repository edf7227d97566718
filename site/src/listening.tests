// A speaker for the page tests, and what the page has given it to play.
import ./score { Tone }
import ./speaker { Speaker }

pub data SilentSpeaker { delay: Duration = 0ms }

pub SilentSpeaker is Speaker {
  fn wake(self) {}

  fn play(self, _tone: Tone, _at: Int) -> Bool { true }

  fn is_on_its_way(self, at: Int, now: Int) -> Bool { now < at + 1000 * @delay.ms() }
}

// To hear only what follows some step, note this count first, and pass it as `from`.
pub fn tone_count() -> Size { Speaker.play.calls.size }

pub fn tones_played(from: Size = 0) -> List<Tone> {
  Speaker.play.calls[from..].map(call => call.args.tone)
}

pub fn bars_played(from: Size = 0) -> List<Int> {
  tones_played(from: from).map(tone => Int(tone.bar))
}

// When each tone was due, in microseconds.
pub fn times_played(from: Size = 0) -> List<Int> {
  Speaker.play.calls[from..].map(call => call.args.at)
}
