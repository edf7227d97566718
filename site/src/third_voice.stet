// The middle of the wheel, where the low notes of both rings are joined into one line. There's no
// room for digits that a phone could show, so each note is a dot on a stave of five circles.
import ./game
import ./geometry { Point, polar }
import ./music { Bar }
import ./playback

pub view ThirdVoice() {
  likeness = game.likeness

  <g
    class="third-voice"
    class.is-slow={playback.is_slow}
    class.is-solved={game.is_solved}
    aria-hidden="true"
  >
    for bar in 1..music.marked_bar { <circle class="stave" r={geometry.melody_radius(bar)}/> }
    <Stems/>
    <path class="line" d={geometry.melody_line(likeness.heard)}/>
    <g>
      for pulse, note in likeness.wanted key pulse {
        bar = note else continue
        if not likeness.is_in_place(pulse) {
          <g
            class="missing"
            transform="translate({place(pulse, bar, likeness.wanted.size).text()})"
          >
            <circle r="7.5"/>
          </g>
        }
      }
    </g>
    <g>
      for pulse, note in likeness.heard key pulse {
        bar = note else continue
        <g
          class="heard {game.strokes[pulse].player.name}"
          class.in-place={likeness.is_in_place(pulse)}
          class.is-struck={playback.is_struck(pulse)}
          transform="translate({place(pulse, bar, likeness.heard.size).text()})"
        >
          <circle r="7"/>
        </g>
      }
    </g>
    if game.is_solved { <circle class="ripple" r="150"/> }
  </g>
}

// A stem in its player's color points from each dot to the note's digit on the ring.
view Stems() {
  <g>
    for pulse, note in game.likeness.heard key pulse {
      bar = note else continue
      <line
        class="stem {game.strokes[pulse].player.name}"
        y1={-geometry.melody_radius(bar)}
        y2={geometry.ring_width / 2.0 - geometry.ring_radius(:inner)}
        transform="rotate({geometry.pulse_angle(pulse, game.strokes.size)})"
      />
    }
  </g>
}

fn place(pulse: Int, bar: Bar, pulse_count: Int) -> Point {
  polar(geometry.pulse_angle(pulse, pulse_count), geometry.melody_radius(bar))
}
