// Plays tones through Web Audio. Tests put a silent Speaker in this one's place.
import browser
import ./audio_clock { AudioClock, Reading }
import ./music
import ./score { Tone }
import ./timbre

pub port Speaker {
  // Gets ready to play. Some browsers allow that only during a click or a key press.
  wake()

  // `at` is a `page_time`, and one that has passed means at once.
  // Returns false, and plays nothing, if the audio is held up.
  play(tone: Tone, at: Duration) -> Bool

  // Whether the browser reckons that the listener has yet to hear what was due `at` a past time.
  is_on_its_way(at: Duration, now: Duration) -> Bool
}

// The monotonic clock, as a Duration, since a MonotonicTime can't be passed to a test's Speaker.
pub fn page_time() -> Duration { Clock.monotonic_micros() * 1us }

pub data WebAudio {}

pub WebAudio is Speaker {
  fn wake(self) { wake_instrument() }

  fn play(self, tone: Tone, at: Duration) -> Bool { schedule(tone, at) }

  fn is_on_its_way(self, at: Duration, now: Duration) -> Bool { is_unheard(at, now) }
}

data Instrument { context: AudioContext, bars: List<AudioBuffer>, room: GainNode }

var instrument: Instrument? = none
var clock = AudioClock()

pub var is_unavailable = false

fn wake_instrument() {
  @is_unavailable = not window.supports("AudioContext")
  if @is_unavailable { return }
  if @instrument is none { @instrument = build_instrument() }
  if @instrument is some(it) and it.context.state != :running { resume(it.context) }
}

action resume(context: AudioContext) {
  restart if running

  // If the browser refuses, the next click asks again.
  await context.resume() catch _ {}
}

fn build_instrument() -> Instrument {
  context = AudioContext()
  bars = List.filled_by(music.bar_count, i => {
    buffer_of(context, [timbre.struck_bar(i + 1, context.sample_rate)])
  })

  Instrument { context, bars, room: build_room(context) }
}

// Returns the node to play into. It adds a little echo, and keeps a heap of notes from clipping.
fn build_room(context: AudioContext) -> GainNode {
  rate = context.sample_rate
  room = GainNode(context, gain: 0.8)
  echo =
    ConvolverNode(context, buffer: buffer_of(context, [timbre.echo(1, rate), timbre.echo(2, rate)]))
  echo_level = GainNode(context, gain: 0.3)
  limiter = DynamicsCompressorNode(context, threshold: -6, knee: 4, ratio: 16, attack: 0.002)
  room.connect(limiter)
  room.connect(echo)
  echo.connect(echo_level)
  echo_level.connect(limiter)
  limiter.connect(context.destination)
  room
}

fn buffer_of(context: AudioContext, channels: [List<F32>]) -> AudioBuffer {
  buffer = context.create_buffer(channels.size, channels[0].size, context.sample_rate)
  for channel, samples in channels { buffer.copy_to_channel(samples, channel) }

  buffer
}

fn schedule(tone: Tone, at: Duration) -> Bool {
  // A browser that has no sound holds nothing up.
  Instrument { context, bars, room } = @instrument else return true
  start = audio_time(context, at) else return false
  source =
    AudioBufferSourceNode(context, buffer: bars[tone.bar - 1], detune: 1200 * tone.octaves_up)
  mallet = BiquadFilterNode(context, type: :highshelf, frequency: 900, gain: -16.0 * tone.softness)
  side = StereoPannerNode(context, pan: tone.pan)
  source.connect(mallet)
  mallet.connect(side)
  side.connect(room)
  source.start(start)
  true
}

// In seconds on the audio clock, or none if the audio is held up.
fn audio_time(context: AudioContext, at: Duration) -> F64? {
  now = read_clocks(context, page_time())
  if at.micros() <= now.page { return context.current_time }

  // A stopped context would save up its notes, and play them all at once when it started.
  if context.state != :running { return none }
  F64(try @clock.book(at.micros(), now)) / 1e6
}

fn is_unheard(at: Duration, now: Duration) -> Bool {
  context = @instrument?.context else return false
  @clock.is_on_its_way(at.micros(), read_clocks(context, now))
}

fn read_clocks(context: AudioContext, now: Duration) -> Reading {
  reports_delay = context.supports("outputLatency") and context.output_latency > 0.0
  Reading {
    page: now.micros(),
    audio: micros(context.current_time),
    block: micros(context.base_latency),
    delay: if reports_delay { micros(context.output_latency) } else { 0 },
  }
}

fn micros(seconds: F64) -> Int {
  (seconds * 1e6).round().to_int() else panic("the audio's times are finite")
}
