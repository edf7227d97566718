// The middle of the wheel, where the low notes of both rings are joined into one line.
import ./game
import ./geometry { Point, polar }
import ./music { Bar }
import ./playback

pub view ThirdVoice() {
  likeness = game.likeness

  <g
    class="third-voice"
    class.is-slow={playback.is_slow}
    class.is-solved={game.is_solved}
    aria-hidden="true"
  >
    for bar in 1..music.marked_bar { <circle class="stave" r={geometry.melody_radius(bar)}/> }
    <path class="line" d={geometry.melody_line(likeness.heard)}/>
    for pulse, note in likeness.wanted key pulse {
      bar = note else continue
      if not likeness.is_in_place(pulse) {
        <g class="missing" transform="translate({place(pulse, bar, likeness.wanted.size).text()})">
          <circle r="11"/>
          <text>"{bar}"</text>
        </g>
      }
    }
    for pulse, note in likeness.heard key pulse {
      bar = note else continue
      <g
        class="heard {game.strokes[pulse].player.name}"
        class.in-place={likeness.is_in_place(pulse)}
        class.is-struck={playback.is_struck(pulse)}
        transform="translate({place(pulse, bar, likeness.heard.size).text()})"
      >
        <circle r="11"/>
        <text>"{bar}"</text>
      </g>
    }
    if game.is_solved { <circle class="ripple" r="150"/> }
  </g>
}

fn place(pulse: Int, bar: Bar, pulse_count: Int) -> Point {
  polar(geometry.pulse_angle(pulse, pulse_count), geometry.melody_radius(bar))
}
