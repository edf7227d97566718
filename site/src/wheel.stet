// The two rings, drawn as circular xylophones round the melody that they make.
import ./game
import ./geometry { Pose, polar }
import ./music { Bar, Player }
import ./third_voice { ThirdVoice }

pub view Wheel() {
  <div class="wheel">
    <svg
      id="wheel"
      viewBox="-360 -360 720 720"
      role="group"
      aria-label="The two rings"
      on.keydown.escape={game.put_down()}
    >
      for player in Player.all {
        <circle
          class="track"
          r={geometry.ring_radius(player)}
          stroke-width={geometry.ring_width + 6.0}
        />
      }
      <ThirdVoice/>
      for seat, fragment in game.rings.fragments { <Piece seat={seat}/> }
    </svg>
  </div>
}

view Piece(seat: Size) {
  fragment = game.rings.fragments.get(seat) else return
  player = game.rings.player_at(seat)
  pose = geometry.pose_of(game.rings, seat)
  step = 360.0 / F64(game.rings.beats())
  span = step * F64(fragment.bars.size) * pose.facing.abs()
  notes = fragment.notes().map(bar => "{bar}").join(" ")

  <g
    class="fragment {player.name}"
    class.is-offered={game.picked is some(held) and game.rings.allows(:trade(held, seat))}
    role="button"
    tabindex="0"
    aria-label={game.rings.seat_name(seat)}
    aria-description="Bars {notes}"
    aria-pressed={game.picked == seat}
    on.click={game.press(seat)}
    on.keydown.enter.prevent={game.press(seat)}
    on.keydown.space.prevent={game.press(seat)}
  >
    <path
      class="tray"
      d={geometry.sector(pose.angle, span, pose.radius, geometry.ring_width - 16.0)}
    />
    <path
      class="outline"
      d={geometry.sector(pose.angle, span + 2.0, pose.radius, geometry.ring_width - 8.0)}
    />
    <path class="cord" d={geometry.sector(pose.angle, span, pose.radius, 14.0)}/>
    for index, bar in fragment.bars key index {
      <Note
        bar={bar}
        angle={pose.note_angle(index, fragment.bars.size, step)}
        radius={pose.radius}
      />
    }
  </g>
}

// As on the instrument, a lower note has a longer bar.
view Note(bar: Bar, angle: F64, radius: F64) {
  length = 78.0 - 4.2 * F64(bar)
  width = if music.is_low(bar) { 34.0 } else { 26.0 }

  <g
    class="note"
    class.low={music.is_low(bar)}
    transform="translate({polar(angle, radius).text()})"
  >
    <rect
      x={-width / 2.0}
      y={-length / 2.0}
      width={width}
      height={length}
      rx="7"
      transform="rotate({angle.to_fixed(1)})"
    />
    <text>"{bar}"</text>
  </g>
}
