// The keyboard's shortcuts.
import widgets/shortcuts { Command }
import ./game
import ./music { Player }
import ./playback

pub type Action =
  | turn(player: Player, steps: Int)
  | reverse
  | put_down
  | undo
  | redo
  | hint
  | play
  | tune
  | speed

pub const commands: List<Command<Action>> = [
  Command { id: :play, label: "Play or pause the rings", keys: "p" },
  Command { id: :tune, label: "Hear the tune", keys: "t" },
  Command { id: :speed, label: "Slow or full speed", keys: "f" },
  Command { id: :hint, label: "Hint", keys: "h" },
  Command { id: :turn(:outer, -1), label: "Outer ring counterclockwise", keys: "q" },
  Command { id: :turn(:outer, 1), label: "Outer ring clockwise", keys: "w" },
  Command { id: :turn(:inner, -1), label: "Inner ring counterclockwise", keys: "a" },
  Command { id: :turn(:inner, 1), label: "Inner ring clockwise", keys: "s" },
  Command { id: :reverse, label: "Reverse the fragment", keys: "r" },
  Command { id: :put_down, label: "Put the fragment down", keys: "escape" },
  Command { id: :undo, label: "Undo", keys: "mod+z" },
  Command { id: :redo, label: "Redo", keys: "mod+shift+z" },
]

var listener = shortcuts.Listener()

pub fn press(key: KeyEvent) {
  chosen = @listener.press(key, commands) else return
  if key.repeat { return }
  match chosen {
    :turn(player, steps) => game.play(:turn(player, steps))
    :reverse => game.reverse_picked()
    :put_down => game.put_down()
    :undo => game.undo_move()
    :redo => game.redo_move()
    :hint => game.ask_for_hint()
    :play => playback.toggle_rings()
    :tune => playback.toggle_tune()
    :speed => playback.set_slow(not playback.is_slow)
  }
}
