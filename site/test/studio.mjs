// Runs in the page, before its own scripts. It gives the page a clock that only a test moves, and
// Web Audio that records. So a test hears the same thing however busy the machine is.
export function installStudio() {
  const rate = 24_000
  const longestRecording = 80

  let now = 1234.5
  const timers = new Map()
  let lastTimer = 0
  const realTimeout = setTimeout.bind(window)
  performance.now = () => now
  window.clearTimeout = id => timers.delete(id)
  window.setTimeout = (call, delay = 0) => {
    timers.set(++lastTimer, { call, due: now + delay })
    return lastTimer
  }

  let context
  let audioMs = 0
  let blockMs = 21
  let state = "running"
  let audioStall = 0
  let wakingMs = 0
  window.AudioContext = class extends OfflineAudioContext {
    constructor() {
      super(2, longestRecording * rate, rate)
      context = this
    }

    // A real audio clock moves a block of samples at a time.
    get currentTime() { return (Math.floor(audioMs / blockMs) * blockMs) / 1000 }
    get baseLatency() { return blockMs / 1000 }
    get state() { return state }
    async resume() { window.setTimeout(() => { state = "running" }, wakingMs) }
  }

  // Sources are really started only when the recording is made, which can then space them out.
  const started = []
  const reallyStart = AudioBufferSourceNode.prototype.start
  AudioBufferSourceNode.prototype.start = function (when = 0, ...rest) {
    if (when < 0) throw new RangeError("a sound can't start before the audio clock does")
    started.push({ source: this, when: Math.max(when, context.currentTime), rest })
  }

  async function record(startOf) {
    started.forEach((it, index) => reallyStart.call(it.source, startOf(it, index), ...it.rest))
    const recording = await context.startRendering()
    return [recording.getChannelData(0), recording.getChannelData(1)]
  }

  function strength(samples, pitch) {
    let along = 0, across = 0
    samples.forEach((sample, index) => {
      along += sample * Math.cos((2 * Math.PI * pitch * index) / rate)
      across += sample * Math.sin((2 * Math.PI * pitch * index) / rate)
    })

    return Math.hypot(along, across)
  }

  const peak = samples => samples.reduce((most, sample) => Math.max(most, Math.abs(sample)), 0)

  function describe(left, right) {
    const both = left.map((sample, index) => sample + right[index])
    const semitones = Array.from({ length: 64 }, (_, step) => 110 * 2 ** (step / 12))
    const strengths = semitones.map(pitch => strength(both, pitch))
    const pitch = semitones[strengths.indexOf(Math.max(...strengths))]
    const balance = peak(right) / peak(left)
    return {
      pitch: Math.round(pitch),
      side: balance < 0.5 ? "left" : balance > 2 ? "right" : "middle",
      level: peak(both) / 2,
      brightness: strength(both, 3.98 * pitch) / strength(both, pitch),
    }
  }

  function pass(ms) {
    now += ms
    if (state === "running") audioMs += Math.max(ms - audioStall, 0)
    audioStall = Math.max(audioStall - ms, 0)
  }

  window.studio = {
    async wait(ms) {
      const end = now + ms
      for (;;) {
        await new Promise(resolve => realTimeout(resolve))
        const [id, next] = [...timers].sort(([, a], [, b]) => a.due - b.due)[0] ?? []
        if (!next || next.due > end) return pass(end - now)
        pass(Math.max(next.due - now, 0))
        timers.delete(id)
        next.call()
      }
    },

    // Time passes while the page is too busy to run its timers.
    stallPage: pass,

    // The audio clock stands still while it says that it's running, as when headphones wake up.
    stallAudio(ms) { audioStall = ms },

    // A device with a large buffer takes its sound in longer blocks.
    setBlock(ms) { blockMs = ms },

    // The browser reports no output delay until this is called.
    setDelay(ms) { AudioContext.prototype.outputLatency = ms / 1000 },

    // Once it's asked to resume, the audio takes this long to do so.
    suspend(ms = 0) {
      state = "suspended"
      wakingMs = ms
    },

    // When each sound starts, in milliseconds on the audio clock.
    starts: () => started.map(it => it.when * 1000),

    // Lets time pass, and gives each stroke that lights up, with the time on the audio's clock.
    async watch(ms) {
      const lit = []
      const observer = new MutationObserver(changes => {
        if (!changes.some(change => change.target.matches(".is-down"))) return
        lit.push({ bar: document.querySelector(".key.is-struck").textContent, at: audioMs })
      })

      observer.observe(document.body, { subtree: true, attributeFilter: ["class"] })
      await this.wait(ms)
      observer.disconnect()
      return lit
    },

    // What comes out of the speakers for each sound, when it has two seconds to itself.
    async sounds() {
      const channels = await record((_, index) => 2 * index + 1)
      return started.map((_, index) => {
        const from = (2 * index + 1) * rate
        return describe(...channels.map(samples => samples.subarray(from, from + rate / 8)))
      })
    },

    // The loudest sample, when the sounds all start as the page asked.
    peak: async () => Math.max(...(await record(it => it.when)).map(peak)),
  }
}
