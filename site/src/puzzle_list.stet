// The dialog in which to choose a puzzle.
import icons { Icon }
import widgets/dialog
import ./composer { Number }
import ./game
import ./geometry
import ./playback
import ./songbook { Song, songs }

pub view PuzzleList(on.close) {
  fn choose(number: Number) {
    game.open(number)
    playback.introduce_tune()
    on.close()
  }

  found =
    List.filled_by(songs.size, index => index + 1).count(number => game.medal(number) is not none)

  <dialog.Dialog class="puzzles" aria-label="Puzzles" on.close={on.close()}>
    <header>
      <h2>"Puzzles"</h2>
      <p>"{found} of {songs.size} found"</p>
      <button class="icon ghost" aria-label="Close" on.click={on.close()}>
        <Icon name={icons.x}/>
      </button>
    </header>
    <ol>
      for index, song in songs key index {
        <li><Tile number={index + 1} song={song} on.choose={choose(index + 1)}/></li>
      }
    </ol>
    <footer>
      <p>"A star is for finding a tune in the fewest moves, with no hint."</p>
      <button on.click={choose(songs.size + 1 + Random.below(9000))}>
        <Icon name={icons.sparkles}/>
        "Compose a new one"
      </button>
    </footer>
  </dialog.Dialog>
}

// A tune that has been found shows its shape.
view Tile(number: Number, song: Song, on.choose) {
  medal = game.medal(number)
  standing = match medal {
    none => ""
    some(:found) => ", found"
    some(:perfect) => ", found with a star"
  }

  <button
    class="plain tile"
    class.is-found={medal is not none}
    aria-label="{song.title}{standing}"
    aria-current={game.number == number}
    on.click={on.choose()}
  >
    <svg class="shape" viewBox="-160 -160 320 320" aria-hidden="true">
      if medal is none {
        <circle r="120"/>
      } else {
        <path d={geometry.melody_line(song.puzzle.tune)}/>
      }
      <text>
        if medal == some(:perfect) { "★" } else { "{number}" }
      </text>
    </svg>
    {song.title}
  </button>
}
