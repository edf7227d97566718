// The draft's notes, with a column for each pulse and a button for each low bar.
import widgets/list_keys
import ./desk
import ./draft { LowBar }
import ./music
import ./playback

const low_bars: List<LowBar> = [5, 4, 3, 2, 1]

pub view NoteGrid() {
  // Tab stops at just one note, and the arrows go on from there.
  var visited: (Size, Size) = (0, 0)
  live stop = (min(@visited.0, desk.tune.size - 1), @visited.1)

  fn steer(event: KeyEvent) {
    var (pulse, row) = @stop
    if list_keys.move_for(event.key, :row) is some(move) {
      pulse = list_keys.item_after(move, pulse, desk.tune.size, :wrap, _ => true) else return
    } else if list_keys.move_for(event.key, :column) is some(move) {
      row = list_keys.item_after(move, row, low_bars.size, :stop, _ => true) else return
    } else {
      return
    }

    event.prevent_default()
    @visited = (pulse, row)
    Window.focus("note-{pulse}-{row}")
  }

  <div class="grid of-{desk.tune.size}" role="toolbar" aria-label="Notes" on.keydown={steer(event)}>
    for pulse, note in desk.tune key pulse {
      player = music.player_on(pulse)
      <div class="column {player.name}" class.is-sounding={playback.draft_cursor == pulse}>
        <span aria-hidden="true"><b>{player.title[..1]}</b>"{pulse + 1}"</span>
        for row, bar in low_bars key row {
          <button
            id="note-{pulse}-{row}"
            class="plain"
            tabindex={if @stop == (pulse, row) { 0 } else { -1 }}
            aria-label="Pulse {pulse + 1}, {player.name} player, bar {bar}"
            aria-pressed={note == bar}
            on.focus={@visited = (pulse, row)}
            on.click={press(pulse, bar)}
            on.keydown.enter.prevent={if not event.repeat { press(pulse, bar) }}
          >
            "{bar}"
          </button>
        }
      </div>
    }
  </div>
}

fn press(pulse: Size, bar: LowBar) {
  desk.press(pulse, bar)
  if desk.current.notes[pulse] == bar { playback.strike(bar) }
}
