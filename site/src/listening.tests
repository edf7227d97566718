// A speaker for the page tests, and what the page has given it to play.
import ./score { Tone }
import ./speaker { Speaker }

pub data SilentSpeaker { delay: Duration = 0ms }

pub SilentSpeaker is Speaker {
  fn wake(self) {}

  fn play(self, _tone: Tone, _at: Duration) -> Bool { true }

  fn is_on_its_way(self, at: Duration, now: Duration) -> Bool { now < at + @delay }
}

// To hear only what follows some step, note this count first, and pass it as `from`.
pub fn tone_count() -> Size { Speaker.play.calls.size }

pub fn tones_played(from: Size = 0) -> List<Tone> {
  Speaker.play.calls[from..].map(call => call.args.tone)
}

pub fn bars_played(from: Size = 0) -> List<Int> {
  tones_played(from: from).map(tone => Int(tone.bar))
}

// When each tone was due.
pub fn times_played(from: Size = 0) -> List<Duration> {
  Speaker.play.calls[from..].map(call => call.args.at)
}
