// The middle of the wheel, where the low notes of both rings are joined into one line.
import ./game
import ./geometry { Point, polar }
import ./music { Bar }
import ./playback

pub view ThirdVoice() {
  likeness = game.likeness

  <g class="third-voice" class.is-slow={playback.is_slow} aria-hidden="true">
    for bar in 1..music.marked_bar { <circle class="stave" r={geometry.melody_radius(bar)}/> }
    <path class="line" d={line_through(likeness.heard)}/>
    for pulse, note in likeness.wanted key pulse {
      bar = note else continue
      if not likeness.is_in_place(pulse) {
        <g class="missing" transform="translate({place(pulse, bar, likeness.wanted.size).text()})">
          <circle r="11"/>
          <text>"{bar}"</text>
        </g>
      }
    }
    for pulse, note in likeness.heard key pulse {
      bar = note else continue
      <g
        class="heard {game.strokes[pulse].player.name}"
        class.in-place={likeness.is_in_place(pulse)}
        class.is-struck={playback.is_struck(pulse)}
        transform="translate({place(pulse, bar, likeness.heard.size).text()})"
      >
        <circle r="11"/>
        <text>"{bar}"</text>
      </g>
    }
  </g>
}

fn place(pulse: Int, bar: Bar, pulse_count: Int) -> Point {
  polar(geometry.pulse_angle(pulse, pulse_count), geometry.melody_radius(bar))
}

// A closed line that bends round the hub from each note to the next.
fn line_through(tune: [Bar?]) -> Text {
  var notes = List<(F64, F64)>()
  for pulse, note in tune {
    bar = note else continue
    notes.push((geometry.pulse_angle(pulse, tune.size), geometry.melody_radius(bar)))
  }

  (first_angle, first_radius) = notes.first() else return ""
  notes.push((first_angle + 360.0, first_radius))
  var points = List<Text>()
  for at in 1..notes.size { points.extend(bend(notes[at - 1], notes[at])) }

  "M {points.join(" L ")} Z"
}

fn bend(from: (F64, F64), to: (F64, F64)) -> List<Text> {
  List.filled_by(16, step => {
    share = F64(step) / 16.0
    eased = share * share * (3.0 - 2.0 * share)
    polar(from.0 + (to.0 - from.0) * share, from.1 + (to.1 - from.1) * eased).text()
  })
}
