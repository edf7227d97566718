// The dialog in which to choose a puzzle.
import icons { Icon }
import widgets/dialog
import ./composer { Number }
import ./game
import ./geometry
import ./playback
import ./progress
import ./songbook { songs }

// The outlines of composed tunes, which are kept for the next time that the list is opened.
var shapes = Map<Number, Text>()

fn shape_of(number: Number) -> Text? {
  written = songs.get(number - 1) else return @shapes.get(number)
  geometry.melody_line(written.puzzle.tune)
}

pub view PuzzleList(on.close) {
  live won = game.played_compositions.filter(number => game.medal(number) is not none)

  // Composing hundreds of tunes at once would hold up the list and the music.
  task draw_shapes {
    restart on @won

    for number in @won.filter(it => not @shapes.has(it)) {
      await sleep(1ms)
      @shapes[number] = geometry.melody_line(composer.song(number).puzzle.tune)
    }
  }

  fn choose(number: Number) {
    game.open(:numbered(number))
    playback.introduce_tune()
    on.close()
  }

  fn compose() {
    choose(progress.first_unlisted(songs.size + 1 + Random.below(9000), game.played_compositions))
  }

  found =
    List.filled_by(songs.size, index => index + 1).count(number => game.medal(number) is not none)

  <dialog.Dialog class="puzzles" aria-label="Puzzles" on.close={on.close()}>
    <header>
      <h2>"Puzzles"</h2>
      <p>"{found} of {songs.size} found"</p>
      <button class="icon ghost" aria-label="Close" on.click={on.close()}>
        <Icon name={icons.x}/>
      </button>
    </header>
    <ol>
      for number in 1..=songs.size {
        <li><Tile number={number} on.choose={choose(number)}/></li>
      }
    </ol>
    <footer>
      <p>"A star is for finding a tune in the fewest moves, with no hint."</p>
      <button on.click={compose()}>
        <Icon name={icons.sparkles}/>
        "Compose a new one"
      </button>
    </footer>
    if not game.played_compositions.is_empty() {
      <h3>"Composed puzzles"</h3>
      <ol class="composed">
        for number in game.played_compositions {
          <li><Tile number={number} on.choose={choose(number)}/></li>
        }
      </ol>
    }
  </dialog.Dialog>
}

// A tune that has been found shows its shape.
view Tile(number: Number, on.choose) {
  is_composed = number > songs.size
  title = composer.title_of(number)
  name = if is_composed { "No. {number}, {title}" } else { title }
  medal = game.medal(number)
  standing = match medal {
    none => if is_composed { ", unfinished" } else { "" }
    some(:found) => ", found"
    some(:perfect) => ", found with a star"
  }

  <button
    class="plain tile"
    class.is-found={medal is not none}
    aria-label="{name}{standing}"
    aria-current={game.address == :numbered(number)}
    on.click={on.choose()}
  >
    <svg class="shape" viewBox="-165 -165 330 330" aria-hidden="true">
      if medal is not none and shape_of(number) is some(shape) {
        <path d={shape}/>
      } else {
        <circle r="120"/>
      }
      <text>
        if medal == some(:perfect) { "★" } else if not is_composed { "{number}" }
      </text>
    </svg>
    if is_composed { <small>"No. {number}"</small> }
    {title}
    if is_composed and medal is none { <small><em>"unfinished"</em></small> }
  </button>
}
