// The dialog in which to choose a puzzle.
import icons { Icon }
import widgets/dialog
import ./address { Address }
import ./attempt { Bookmark }
import ./composer { Number }
import ./game
import ./geometry
import ./playback
import ./progress { Medal }
import ./recipe { Recipe }
import ./songbook { songs }

// The outlines of composed tunes, which are kept for the next time that the list is opened.
var shapes = Map<Number, Text>()

fn shape_of(number: Number) -> Text? {
  written = songs.get(number - 1) else return @shapes.get(number)
  geometry.melody_line(written.puzzle.tune)
}

pub view PuzzleList(on.close, on.make) {
  live won = game.played_compositions.filter(number => game.medal(number) is not none)
  live handmade =
    game.shelf.listed().filter_map(code => Recipe.from_code(code).map(it => (code, it)))

  // Composing hundreds of tunes at once would hold up the list and the music.
  task draw_shapes {
    restart on @won

    for number in @won.filter(it => not @shapes.has(it)) {
      await sleep(1ms)
      @shapes[number] = geometry.melody_line(composer.song(number).puzzle.tune)
    }
  }

  fn choose(address: Address) {
    game.open(address)
    playback.introduce_tune()
    on.close()
  }

  fn compose() {
    drawn = songs.size + 1 + Random.below(9000)
    choose(:numbered(progress.first_unlisted(drawn, game.played_compositions)))
  }

  found =
    List.filled_by(songs.size, index => index + 1).count(number => game.medal(number) is not none)

  <dialog.Dialog class="puzzles" aria-label="Puzzles" on.close={on.close()}>
    <header>
      <h2>"Puzzles"</h2>
      <p>"{found} of {songs.size} found"</p>
      <button class="icon ghost" aria-label="Close" on.click={on.close()}>
        <Icon name={icons.x}/>
      </button>
    </header>
    <ol>
      for number in 1..=songs.size {
        <li><NumberedTile number={number} on.choose={choose(:numbered(number))}/></li>
      }
    </ol>
    <footer>
      <p>"A star is for finding a tune in the fewest moves, with no hint."</p>
      <button on.click={on.make()}><Icon name={icons.pencil}/>"Make a puzzle"</button>
      <button on.click={compose()}>
        <Icon name={icons.sparkles}/>
        "Compose a new one"
      </button>
    </footer>
    if not @handmade.is_empty() {
      <h3>"Handmade"</h3>
      <ol class="handmade">
        for (code, recipe) in @handmade key code {
          <li><HandmadeTile code={code} recipe={recipe} on.choose={choose(:handmade(code))}/></li>
        }
      </ol>
    }
    if not game.played_compositions.is_empty() {
      <h3>"Composed puzzles"</h3>
      <ol class="composed">
        for number in game.played_compositions {
          <li><NumberedTile number={number} on.choose={choose(:numbered(number))}/></li>
        }
      </ol>
    }
  </dialog.Dialog>
}

view NumberedTile(number: Number, on.choose) {
  is_composed = number > songs.size
  title = composer.title_of(number)
  medal = game.medal(number)

  <Tile
    address={:numbered(number)}
    name={if is_composed { "No. {number}, {title}" } else { title }}
    badge={if is_composed { "" } else { "{number}" }}
    medal={medal}
    shape={if medal is none { none } else { shape_of(number) }}
    until_won={if is_composed { some("unfinished") } else { none }}
    on.choose={on.choose()}
  >
    if is_composed { <small>"No. {number}"</small> }
    {title}
  </Tile>
}

view HandmadeTile(code: Text, recipe: Recipe, on.choose) {
  record = game.shelf.record(code)

  <Tile
    address={:handmade(code)}
    name="{recipe.title}, par {recipe.par}"
    medal={record.medal}
    shape={record.medal.map(_ => geometry.melody_line(recipe.tune))}
    until_won={if record.bookmark == Bookmark {} { "yours" } else { "unfinished" }}
    on.choose={on.choose()}
  >
    <bdi>{recipe.title}</bdi>
    <small>"par {recipe.par}"</small>
  </Tile>
}

// A tune that has been found shows its shape.
view Tile(
  address: Address,
  name: Text,
  badge: Text = "",
  medal: Medal?,
  shape: Text?,
  until_won: Text?,
  children: view(),
  on.choose,
) {
  standing = match medal {
    none => until_won.map(word => ", {word}") else ""
    some(:found) => ", found"
    some(:perfect) => ", found with a star"
  }

  <button
    class="plain tile"
    class.is-found={medal is not none}
    aria-label="{name}{standing}"
    aria-current={game.address == address}
    on.click={on.choose()}
  >
    <svg class="shape" viewBox="-165 -165 330 330" aria-hidden="true">
      if shape is some(line) { <path d={line}/> } else { <circle r="120"/> }
      <text>
        {if medal == some(:perfect) { "★" } else { badge }}
      </text>
    </svg>
    children()
    if medal is none and until_won is some(word) { <small><em>{word}</em></small> }
  </button>
}
