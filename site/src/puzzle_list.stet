// The dialog in which to choose a puzzle.
import icons { Icon }
import widgets/dialog
import ./address { Address }
import ./composer { Number }
import ./dialog_header { DialogHeader }
import ./game
import ./geometry
import ./navigation
import ./progress { Medal }
import ./recipe { Recipe }
import ./records
import ./songbook { songs }

// The outlines of composed tunes, which are kept for the next time that the list is opened.
var shapes = Map<Number, Text>()

fn shape_of(number: Number) -> Text? {
  written = songs.get(number - 1) else return @shapes.get(number)
  geometry.melody_line(written.puzzle.tune)
}

fn name_of(recipe: Recipe) -> Text { "{recipe.title}, par {recipe.par}" }

pub view PuzzleList(on.close, on.make) {
  live won =
    records.played_compositions.filter(number => records.of(:numbered(number)).medal is not none)

  // Composing hundreds of tunes at once would hold up the list and the music.
  task draw_shapes {
    restart on @won

    for number in @won.filter(it => not @shapes.has(it)) {
      await sleep(1ms)
      @shapes[number] = geometry.melody_line(composer.song(number).puzzle.tune)
    }
  }

  fn choose(address: Address) {
    navigation.open(address)
    on.close()
  }

  fn compose() {
    drawn = songs.size + 1 + Random.below(9000)
    choose(:numbered(progress.first_unlisted(drawn, records.played_compositions)))
  }

  found = List
    .filled_by(songs.size, index => index + 1)
    .count(number => records.of(:numbered(number)).medal is not none)

  // A removal passes the focus on, so a held Enter would clear one tile after another.
  <dialog.Dialog
    class="puzzles"
    aria-label="Puzzles"
    on.close={on.close()}
    on.keydown={if event.key == "Enter" and event.repeat { event.prevent_default() }}
  >
    <DialogHeader title="Puzzles" note="{found} of {songs.size} found" on.close={on.close()}/>
    <ol>
      for number in 1..=songs.size {
        <li><NumberedTile number={number} on.choose={choose(:numbered(number))}/></li>
      }
    </ol>
    <footer>
      <p>"A star is for finding a tune in the fewest moves, with no hint."</p>
      <button on.click={on.make()}><Icon name={icons.pencil}/>"Make a puzzle"</button>
      <button on.click={compose()}>
        <Icon name={icons.sparkles}/>
        "Compose a new one"
      </button>
    </footer>
    <Handmade on.choose={choose(:handmade(value))}/>
    if not records.played_compositions.is_empty() {
      <h3>"Composed puzzles"</h3>
      <ol class="composed">
        for number in records.played_compositions {
          <li><NumberedTile number={number} on.choose={choose(:numbered(number))}/></li>
        }
      </ol>
    }
  </dialog.Dialog>
}

view Handmade(on.choose: Text) {
  live listed =
    records.listed_codes.filter_map(code => Recipe.from_code(code).map(it => (code, it)))
  live has_played_own =
    @listed.any(((code, _)) => records.of(:handmade(code)).is_mine and not records.can_remove(code))

  // What has been removed since the list opened, with the latest last.
  var removed = List<(Text, Recipe)>()
  var put_back: Recipe? = none

  fn remove(code: Text, recipe: Recipe, at: Size) {
    if not records.remove(code) { return }
    @removed.push((code, recipe))
    @put_back = none
    (neighbor, _) = @listed.get(at) else @listed.last() else return Window.focus("undo-removal")
    Window.focus("{if records.can_remove(neighbor) { "remove" } else { "tile" }}-{neighbor}")
  }

  fn undo() {
    (code, recipe) = @removed.pop() else return
    records.restore(code)
    @put_back = recipe
    if @removed.is_empty() { Window.focus("tile-{code}") }
  }

  if not @listed.is_empty() {
    <h3>"Handmade"</h3>
    <ol class="handmade">
      for at, (code, recipe) in @listed key code {
        <li>
          <HandmadeTile code={code} recipe={recipe} on.choose={on.choose(code)}/>
          if records.can_remove(code) {
            // Several tries at one tune have the same name, so only their places tell them apart.
            <button
              id="remove-{code}"
              class="plain remove"
              aria-label="Remove {name_of(recipe)}"
              aria-description="Tile {at + 1} of {@listed.size}"
              on.click={remove(code, recipe, at)}
            >
              "Remove"
            </button>
          }
        </li>
      }
    </ol>
    if @has_played_own {
      <p class="kept">
        "A puzzle that’s won or unfinished has no Remove, so that you can find it again."
      </p>
    }
  }
  <div class="removal" class.has-news={@put_back is not none or not @removed.is_empty()}>
    <p role="status">
      // The key has a screen reader told again when the words are the same.
      <span key={@removed.size}>
        if @put_back is some(recipe) { <bdi>{recipe.title}</bdi>", par {recipe.par}, is back. " }
        if @removed.last() is some((_, recipe)) {
          <bdi>{recipe.title}</bdi>", par {recipe.par}, was removed."
        }
      </span>
    </p>
    if @removed.last() is some((_, recipe)) {
      <button id="undo-removal" aria-description="Puts back {name_of(recipe)}" on.click={undo()}>
        "Undo"
      </button>
    }
  </div>
}

view NumberedTile(number: Number, on.choose) {
  is_composed = number > songs.size
  title = composer.title_of(number)
  medal = records.of(:numbered(number)).medal

  <Tile
    address={:numbered(number)}
    name={if is_composed { "No. {number}, {title}" } else { title }}
    badge={if is_composed { "" } else { "{number}" }}
    medal={medal}
    shape={if medal is none { none } else { shape_of(number) }}
    until_won={if is_composed { some("unfinished") } else { none }}
    on.choose={on.choose()}
  >
    if is_composed { <small>"No. {number}"</small> }
    {title}
  </Tile>
}

view HandmadeTile(code: Text, recipe: Recipe, on.choose) {
  record = records.of(:handmade(code))

  <Tile
    id="tile-{code}"
    address={:handmade(code)}
    name={name_of(recipe)}
    medal={record.medal}
    shape={record.medal.map(_ => geometry.melody_line(recipe.tune))}
    until_won={if record.bookmark.is_unfinished() { "unfinished" } else { "yours" }}
    on.choose={on.choose()}
  >
    <bdi>{recipe.title}</bdi>
    <small>"par {recipe.par}"</small>
  </Tile>
}

// A tune that has been found shows its shape.
view Tile(
  address: Address,
  name: Text,
  badge: Text = "",
  medal: Medal?,
  shape: Text?,
  until_won: Text?,
  children: view(),
  on.choose,
  ...button,
) {
  standing = match medal {
    none => until_won.map(word => ", {word}") else ""
    some(:found) => ", found"
    some(:perfect) => ", found with a star"
  }

  <button
    class="plain tile"
    class.is-found={medal is not none}
    aria-label="{name}{standing}"
    aria-current={game.address == address}
    on.click={on.choose()}
    ...
  >
    <svg class="shape" viewBox="-165 -165 330 330" aria-hidden="true">
      if shape is some(line) { <path d={line}/> } else { <circle r="120"/> }
      <text>
        {if medal == some(:perfect) { "★" } else { badge }}
      </text>
    </svg>
    children()
    if medal is none and until_won is some(word) { <small><em>{word}</em></small> }
  </button>
}
