// The tune to find, written out from left to right.
import icons { Icon }
import ./by_ear
import ./game
import ./music { Bar }
import ./playback

const roll_width = 400.0

pub view TuneCard() {
  <section class="panel tune" aria-label="The tune to find">
    <header>
      <h3>"The tune to find"</h3>
      <button
        class.primary={playback.mode == :waiting and not game.is_solved}
        on.click={playback.toggle_tune()}
      >
        if playback.mode == :tune {
          <Icon name={icons.square}/>
          "Stop the tune"
        } else {
          <Icon name={icons.music}/>
          "Hear the tune"
        }
      </button>
    </header>
    if by_ear.is_veiled {
      <p class="veil">"No written notes. Hum the tune, and listen for it in the rings."</p>
    } else {
      <Roll/>
    }
    <footer>
      <p class="tally">
        if playback.is_encore {
          <span class="encore">"A third player joins in"</span>
        } else if not by_ear.is_veiled {
          "{game.likeness.found_count()} of {game.likeness.note_count()} notes in place"
        }
      </p>
      <label>
        <input
          type="checkbox"
          role="switch"
          checked={by_ear.is_on}
          on.change={by_ear.set(checked)}
        />
        "By ear"
      </label>
    </footer>
  </section>
}

view Roll() {
  spoken = game.tune.map(note => note.map(bar => "{bar}") else "rest").join(", ")

  <svg class="roll" viewBox="0 0 {roll_width} 96" role="img" aria-label="Bars {spoken}">
    for bar in 1..music.marked_bar {
      <line class="stave" x1="0" x2={roll_width} y1={height_of(bar)} y2={height_of(bar)}/>
    }
    for pulse, note in game.tune key pulse {
      x = 12.0 + (roll_width - 24.0) * F64(pulse) / F64(game.tune.size - 1)
      if playback.tune_cursor == pulse {
        <rect class="cursor" x={x - 12.0} y="0" width="24" height="96" rx="8"/>
      }
      <circle class="pulse" cx={x} cy="92" r="1.5"/>
      bar = note else continue
      <g
        class={
          if game.likeness.is_in_place(game.likeness.pulse_of(pulse)) {
            "heard in-place"
          } else {
            "missing"
          }
        }
        transform="translate({x.to_fixed(1)} {height_of(bar)})"
      >
        <circle r={radius_of(game.tune, pulse)}/>
        <text>"{bar}"</text>
      </g>
    }
  </svg>
}

// A note that's repeated at once is drawn smaller if it would cover its neighbor's digit.
fn radius_of(tune: [Bar?], pulse: Size) -> F64 {
  is_repeated = [pulse - 1, pulse + 1].any(next => tune.get(next) == some(tune[pulse]))
  if is_repeated and tune.size > 24 { 7.5 } else { 9.5 }
}

fn height_of(bar: Bar) -> F64 { 87.0 - 15.0 * F64(bar) }
