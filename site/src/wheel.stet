// The two rings, drawn as circular xylophones round the melody that they make.
import icons { Icon }
import ./by_ear
import ./game
import ./geometry { polar }
import ./hand
import ./hints
import ./music { Bar, Player }
import ./playback
import ./press
import ./third_voice { ThirdVoice }

pub view Wheel() {
  <div class="wheel" class.is-solved={game.is_solved}>
    <svg id="wheel" viewBox="-360 -360 720 720" role="group" aria-label="The two rings">
      for player in Player.all {
        <circle
          class="track"
          r={geometry.ring_radius(player)}
          stroke-width={geometry.ring_width + 6.0}
        />
      }
      if not by_ear.is_veiled { <ThirdVoice/> }
      for seat, fragment in game.rings.fragments { <Piece seat={seat}/> }
      <Playhead/>
    </svg>
    <PlayButton/>
  </div>
}

view Playhead() {
  beat = playback.sounding else return

  <g class="playhead" style.rotate="{geometry.pulse_angle(beat.count, game.tune.size)}deg">
    <line y1="-66" y2="-352"/>
    <path d="M -7 -364 H 7 L 0 -351 Z"/>
  </g>
}

view PlayButton() {
  is_playing = playback.mode == :rings

  <button
    class="plain hub"
    aria-label={if is_playing { "Pause the rings" } else { "Play the rings" }}
    on.click={playback.toggle_rings()}
  >
    <Icon class="hub-icon" name={if is_playing { icons.pause } else { icons.play }}/>
  </button>
}

view Piece(seat: Size) {
  fragment = game.rings.fragments.get(seat) else return
  player = game.rings.player_at(seat)
  pose = hand.pose_of(fragment.id)
  step = 360.0 / F64(game.rings.beats())
  span = step * F64(fragment.bars.size) * pose.facing.abs()
  notes = fragment.notes().map(bar => "{bar}").join(" ")

  <g
    class="fragment {player.name}"
    class.is-offered={game.picked is some(held) and game.rings.allows(:trade(held, seat))}
    class.is-hinted={game.hint is some(hint) and hints.points_at(hint, seat, game.rings)}
    role="button"
    tabindex="0"
    aria-label={game.rings.seat_name(seat)}
    aria-description={if by_ear.is_veiled { none } else { some("Bars {notes}") }}
    aria-pressed={game.picked == seat}
    on.pointerdown={hand.take_hold(seat, event)}
    on.pointerup={press.release(event)}
    on.click={hand.click(seat, event)}
    on.keydown.enter.prevent={if not event.repeat { game.press(seat) }}
    on.keydown.space.prevent={if not event.repeat { game.press(seat) }}
  >
    <path
      class="tray"
      d={geometry.sector(pose.angle, span, pose.radius, geometry.ring_width - 16.0)}
    />
    <path
      class="outline"
      d={geometry.sector(pose.angle, span + 2.0, pose.radius, geometry.ring_width - 8.0)}
    />
    <path class="cord" d={geometry.sector(pose.angle, span, pose.radius, 14.0)}/>
    for index, bar in fragment.bars key index {
      position = if fragment.is_reversed { fragment.bars.size - 1 - index } else { index }
      <Note
        bar={bar}
        pulse={(game.rings.first_pulse(seat) + 2 * position) % game.tune.size}
        angle={pose.note_angle(index, fragment.bars.size, step)}
        radius={pose.radius}
      />
    }
  </g>
}

// As on the instrument, a lower note has a longer bar.
view Note(bar: Bar, pulse: Size, angle: F64, radius: F64) {
  is_low = music.is_low(bar) and not by_ear.is_veiled
  length = if by_ear.is_veiled { 48.0 } else { 77.0 - 3.6 * F64(bar) }
  width = if is_low { 36.0 } else { 31.0 }

  <g
    class="note"
    class.low={is_low}
    class.is-struck={playback.is_struck(pulse)}
    transform="translate({polar(angle, radius).text()})"
  >
    <rect
      x={-width / 2.0}
      y={-length / 2.0}
      width={width}
      height={length}
      rx="7"
      transform="rotate({angle.to_fixed(1)})"
    />
    if not by_ear.is_veiled { <text>"{bar}"</text> }
  </g>
}
