// What's being played, and the pulse that drives both the sound and the picture.
import ./desk
import ./game
import ./music { Bar, Player, Stroke }
import ./rings { NoteId }
import ./score { Focus, Tone }
import ./speaker { Speaker }

// A tone is handed over this long before it's due, so that a busy page doesn't make it late.
const lead_time = 80ms

// The speakers' delay can change at any time, so the picture asks this often whether to go on.
const picture_step = 5ms
const tune_repeats = 2
const rest_after_tune = 600ms
const encore_repeats = 2

// A change of speed takes twelve pulses, which lets a listener follow the voices as they regroup.
const pace_step = 1.0 / 12.0

// Nothing plays in `waiting` or `paused`, but a move ends only the first.
pub type Mode = waiting | paused | tune | rings | draft

// One pulse of whatever is being played.
type Beat = tune(pulse: Size) | draft(pulse: Size) | rings(RingsBeat)

// `count` goes on rising as the loop repeats, and `stroke` is none if its player isn't listened to.
pub data RingsBeat { count: Int, pulse: Size, stroke: Stroke?, note: NoteId }

pub var mode = Mode.waiting
pub var is_slow = false
pub var focus = Focus.both
var pace = 1.0
var struck_by_hand: Bar? = none

// The beat that the listener is hearing, which may be some way behind the one that's being played.
var latest_heard: Beat? = none

pub live tune_cursor: Size? = if @latest_heard is some(:tune(pulse)) { pulse } else { none }
pub live draft_cursor: Size? = if @latest_heard is some(:draft(pulse)) { pulse } else { none }
pub live sounding: RingsBeat? = if @latest_heard is some(:rings(beat)) { beat } else { none }

// For this many more pulses, a third player picks out the tune that has just been found.
var encore_left = 0

pub live is_playing = @mode is :tune | :rings | :draft

pub live is_encore = @mode == :rings and @encore_left > 0
pub live ringing_bar = @struck_by_hand else sounding_bar()

fn sounding_bar() -> Bar? {
  if @tune_cursor is some(pulse) { try game.tune.get(pulse) } else { @sounding?.stroke?.bar }
}

// The bar that a player is striking, or else the one that they'll strike next.
pub fn aim_of(player: Player) -> Bar {
  if @sounding?.stroke is some(stroke) and stroke.player == player { return stroke.bar }
  pulse = @sounding?.pulse else 0
  their_pulse = if music.player_on(pulse) == player { pulse } else { pulse + 1 }
  game.strokes[their_pulse % game.strokes.size].bar
}

// A note may have been moved to this pulse since it was played.
pub fn is_struck(pulse: Size) -> Bool {
  @sounding is some(beat) and beat.stroke is not none and beat.note == game.rings.note_on(pulse)
}

// A puzzle opens with its tune, unless the player has asked for quiet.
pub fn introduce_tune() {
  if @mode != :paused { @mode = :tune }
}

// Unlike a pause, this lasts only until the next move or puzzle.
pub fn stop() {
  if @is_playing { @mode = :waiting }
}

pub fn toggle_tune() {
  @mode = if @mode == :tune { :waiting } else { :tune }
}

pub fn toggle_draft() {
  @mode = if @mode == :draft { :waiting } else { :draft }
}

pub fn toggle_rings() {
  @mode = if @mode == :rings { :paused } else { :rings }
}

pub fn set_slow(is_slow: Bool) {
  @is_slow = is_slow
  if not @is_playing { @pace = wanted_pace() }
}

pub fn listen_to(focus: Focus) {
  @focus = focus
  @mode = :rings
}

pub action strike(bar: Bar) {
  restart if running

  Speaker.wake()
  _ = Speaker.play(Tone { bar }, speaker.page_time())
  @struck_by_hand = bar
  await sleep(120ms)
  @struck_by_hand = none
}

fn wanted_pace() -> F64 {
  if @is_slow { 0.0 } else { 1.0 }
}

task perform {
  restart on @mode, game.address

  @latest_heard = none

  // The tune's end may be on its way as the rings come in. A new puzzle never begins with those.
  if @mode != :rings { show_once_heard.stop() }
  if not @is_playing or (game.is_damaged and @mode != :draft) { return }
  Speaker.wake()
  var due = 0s, count = 0
  while @mode != :tune or count < tune_repeats * game.tune.size {
    await sleep_until(due - lead_time)

    // After a stall the music goes on from where it was, and doesn't rush to catch up. This comes
    // after the wait, since a stroke that was handed over late would land on top of the next.
    if due <= speaker.page_time() { due = speaker.page_time() + lead_time }

    // If the audio is held up, the same beat is tried a pulse later, since skipping it would put a
    // player out of turn.
    if sound(count, due) is some(beat) {
      await sleep_until(due)
      show_once_heard(beat, due)
      @pace += (wanted_pace() - @pace).clamp(-pace_step, pace_step)
      count += 1
    }

    due += score.pulse_time(@pace)
  }

  // Only the tune comes to an end.
  await sleep(rest_after_tune)
  @mode = :rings
}

// Beats take their turns, so a change in the delay can't put them out of order.
action show_once_heard(beat: Beat, due: Duration) {
  queue if running

  while Speaker.is_on_its_way(due, speaker.page_time()) { await sleep(picture_step) }

  @latest_heard = beat
}

// The browser's timers count whole milliseconds, and it's better to wake early than late.
fn sleep_until(time: Duration) {
  await sleep(max(time - speaker.page_time(), 0s).round_down(1ms))
}

// Hands one beat's tones to the speaker. Like those below, it returns none if the speaker can't
// take them yet.
fn sound(count: Int, due: Duration) -> Beat? {
  match @mode {
    :tune => :tune(try sound_melody(game.tune, count, due))
    :draft => :draft(try sound_melody(desk.tune, count, due))
    :rings => :rings(try sound_rings(count, due))
    :waiting | :paused => panic("a performance stops when its mode changes")
  }
}

// Returns the pulse that it has reached.
fn sound_melody(melody: [Bar?], count: Int, due: Duration) -> Size? {
  pulse = count % melody.size
  if melody[pulse] is some(bar) and not Speaker.play(Tone { bar }, due) { return none }
  pulse
}

fn sound_rings(count: Int, due: Duration) -> RingsBeat? {
  pulse = count % game.strokes.size
  stroke = game.strokes[pulse]
  is_heard = @focus.includes(stroke)
  if third_player_tone(stroke) is some(tone) and not Speaker.play(tone, due) { return none }
  if is_heard and not Speaker.play(score.tone_of(stroke, @pace), due) { return none }
  if @encore_left > 0 { @encore_left -= 1 }
  RingsBeat {
    count,
    pulse,
    stroke: if is_heard { stroke } else { none },
    note: game.rings.note_on(pulse),
  }
}

// On a real amadinda, a third player doubles the hidden tune two octaves up.
fn third_player_tone(stroke: Stroke) -> Tone? {
  if @encore_left == 0 or not music.is_low(stroke.bar) { return none }
  Tone { bar: stroke.bar, octaves_up: 2 }
}

// Whoever moves a ring wants to hear what it did, unless they've asked for quiet.
task follow_moves {
  run while not game.is_damaged
  restart on game.rings

  if (game.has_moved or game.trial is not none) and @mode != :paused { @mode = :rings }
}

// A win brings in the third player, with both the others at full speed.
task celebrate {
  run while not game.is_damaged
  restart on game.is_solved

  @encore_left = 0
  if not game.is_solved { return }
  set_slow(false)
  @focus = :both
  @encore_left = encore_repeats * game.tune.size
}
