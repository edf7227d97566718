// The buttons that move the rings, and the line that says what to do next.
import icons { Icon }
import ./game
import ./music { Player }
import ./navigation
import ./rings { Move }

pub view RingControls() {
  <div class="ring-controls">
    <Turner player={:outer}/>
    <button disabled={game.picked is none} on.click={game.reverse_picked()}>
      <Icon name={icons.arrow_left_right}/>
      "Reverse"
    </button>
    <Turner player={:inner}/>
  </div>
}

view Turner(player: Player) {
  <div class="turner {player.name}">
    <button
      class="icon ghost"
      aria-label="Turn the {player.name} ring counterclockwise"
      on.click={game.play(:turn(player, -1))}
    >
      <Icon name={icons.rotate_ccw}/>
    </button>
    <span>{player.title}</span>
    <button
      class="icon ghost"
      aria-label="Turn the {player.name} ring clockwise"
      on.click={game.play(:turn(player, 1))}
    >
      <Icon name={icons.rotate_cw}/>
    </button>
  </div>
}

pub view Prompt() {
  <div class="prompt" class.solved={game.is_solved}>
    <p role="status">
      if game.is_solved {
        <strong>"There it is."</strong>
        " {verdict()}"
      } else if game.picked is some(seat) {
        other = if game.rings.player_at(seat) == :outer { "inner" } else { "outer" }
        "Press it again to reverse it, or press an {other} fragment to trade."
      } else if game.hint is some(move) {
        <span class="advice">{advice(move)}</span>
      } else {
        "Drag a ring round to turn it, or press a fragment to pick it up."
      }
    </p>
    if game.is_solved {
      <button class="primary" on.click={navigation.open_next()}>
        "Next puzzle"
        <Icon name={icons.arrow_right}/>
      </button>
    }
  </div>
}

fn advice(move: Move) -> Text {
  match move {
    :turn(player, steps) => {
      direction = if steps > 0 { "clockwise" } else { "counterclockwise" }
      "Turn the {player.name} ring {steps.abs().with_noun("step", "steps")} {direction}."
    }
    :reverse(seat) => "Reverse the glowing one, {name_of(seat)}."
    :trade(a, b) => "Trade the glowing ones, {name_of(a)} and {name_of(b)}."
  }
}

fn name_of(seat: Size) -> Text { game.rings.seat_name(seat).lower_ascii() }

fn verdict() -> Text {
  moves = game.move_count.with_noun("move", "moves")
  if game.was_helped {
    "Found in {moves}, with help."
  } else if game.move_count == game.par {
    "Found in {moves}, the fewest possible."
  } else {
    "Found in {moves}. It can be done in {game.par}."
  }
}

pub view MoveBar() {
  <div class="move-bar">
    <p>"{game.move_count.with_noun("move", "moves")} · par {game.par}"</p>
    <div>
      <button
        class="icon ghost"
        aria-label="Undo"
        data-tip="Undo"
        disabled={not game.can_undo}
        on.click={game.undo_move()}
      >
        <Icon name={icons.undo_2}/>
      </button>
      <button
        class="icon ghost"
        aria-label="Redo"
        data-tip="Redo"
        disabled={not game.can_redo}
        on.click={game.redo_move()}
      >
        <Icon name={icons.redo_2}/>
      </button>
      <button class="ghost" disabled={game.move_count == 0} on.click={game.start_over()}>
        "Start over"
      </button>
      <button disabled={game.is_solved} on.click={game.ask_for_hint()}>
        <Icon name={icons.lightbulb}/>"Hint"
      </button>
    </div>
  </div>
}
