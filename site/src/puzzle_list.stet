// The dialog in which to choose a puzzle.
import icons { Icon }
import widgets/dialog
import ./address { Address }
import ./dialog_header { DialogHeader }
import ./navigation
import ./progress
import ./recipe { Recipe }
import ./records
import ./songbook { songs }
import ./tiles { HandmadeTile, NumberedTile, ShapeFinder }

pub view PuzzleList(on.close, on.make) {
  fn choose(address: Address) {
    navigation.open(address)
    on.close()
  }

  fn compose() {
    drawn = songs.size + 1 + Random.below(9000)
    choose(:numbered(progress.first_unlisted(drawn, records.played_compositions)))
  }

  found = List
    .filled_by(songs.size, index => index + 1)
    .count(number => records.of(:numbered(number)).medal is not none)

  // A removal passes the focus on, so a held Enter would clear one tile after another.
  <dialog.Dialog
    class="puzzles"
    aria-label="Puzzles"
    on.close={on.close()}
    on.keydown={if event.key == "Enter" and event.repeat { event.prevent_default() }}
  >
    <DialogHeader title="Puzzles" note="{found} of {songs.size} found" on.close={on.close()}/>
    <ol>
      for number in 1..=songs.size {
        <li><NumberedTile number={number} on.choose={choose(:numbered(number))}/></li>
      }
    </ol>
    <footer>
      <p>"A star is for finding a tune in the fewest moves, with no hint."</p>
      <button on.click={on.make()}><Icon name={icons.pencil}/>"Make a puzzle"</button>
      <button on.click={compose()}>
        <Icon name={icons.sparkles}/>
        "Compose a new one"
      </button>
    </footer>
    <Handmade on.choose={choose(:handmade(value))}/>
    if not records.played_compositions.is_empty() {
      <ShapeFinder/>
      <h3>"Composed puzzles"</h3>
      <ol class="composed">
        for number in records.played_compositions {
          <li><NumberedTile number={number} on.choose={choose(:numbered(number))}/></li>
        }
      </ol>
    }
  </dialog.Dialog>
}

view Handmade(on.choose: Text) {
  live listed =
    records.listed_codes.filter_map(code => Recipe.from_code(code).map(it => (code, it)))
  live has_played_own =
    @listed.any(((code, _)) => records.of(:handmade(code)).is_mine and not records.can_remove(code))

  // What has been removed since the list opened, with the latest last.
  var removed = List<(Text, Recipe)>()
  var put_back: Recipe? = none

  fn remove(code: Text, recipe: Recipe, at: Size) {
    if not records.remove(code) { return }
    @removed.push((code, recipe))
    @put_back = none
    (neighbor, _) = @listed.get(at) else @listed.last() else return Window.focus("undo-removal")
    if records.can_remove(neighbor) {
      Window.focus("remove-{neighbor}")
    } else {
      tiles.focus(neighbor)
    }
  }

  fn undo() {
    (code, recipe) = @removed.pop() else return
    records.restore(code)
    @put_back = recipe
    if @removed.is_empty() { tiles.focus(code) }
  }

  if not @listed.is_empty() {
    <h3>"Handmade"</h3>
    <ol class="handmade">
      for at, (code, recipe) in @listed key code {
        <li>
          <HandmadeTile code={code} recipe={recipe} on.choose={on.choose(code)}/>
          if records.can_remove(code) {
            // Several tries at one tune have the same name, so only their places tell them apart.
            <button
              id="remove-{code}"
              class="plain remove"
              aria-label="Remove {tiles.name_of(recipe)}"
              aria-description="Tile {at + 1} of {@listed.size}"
              on.click={remove(code, recipe, at)}
            >
              "Remove"
            </button>
          }
        </li>
      }
    </ol>
    if @has_played_own {
      <p class="kept">
        "A puzzle that’s won or unfinished has no Remove, so that you can find it again."
      </p>
    }
  }
  <div class="removal" class.has-news={@put_back is not none or not @removed.is_empty()}>
    <p role="status">
      // The key has a screen reader told again when the words are the same.
      <span key={@removed.size}>
        if @put_back is some(recipe) { <tiles.Name recipe={recipe}/>", is back. " }
        if @removed.last() is some((_, recipe)) {
          <tiles.Name recipe={recipe}/>", was removed."
        }
      </span>
    </p>
    if @removed.last() is some((_, recipe)) {
      <button
        id="undo-removal"
        aria-description="Puts back {tiles.name_of(recipe)}"
        on.click={undo()}
      >
        "Undo"
      </button>
    }
  </div>
}
