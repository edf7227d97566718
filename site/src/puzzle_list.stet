// The dialog in which to choose a puzzle.
import icons { Icon }
import widgets/dialog
import ./address { Address }
import ./dialog_header { DialogHeader }
import ./navigation
import ./progress
import ./records
import ./removal { RemovalNews, RemoveButton }
import ./songbook { songs }
import ./tiles { HandmadeTile, NumberedTile, ShapeFinder }

pub view PuzzleList(on.close, on.make) {
  fn choose(address: Address) {
    navigation.open(address)
    on.close()
  }

  fn compose() {
    drawn = songs.size + 1 + Random.below(9000)
    choose(:numbered(progress.first_unlisted(drawn, records.played_compositions)))
  }

  found = List
    .filled_by(songs.size, index => index + 1)
    .count(number => records.of(:numbered(number)).medal is not none)

  // A removal passes the focus on, so a held Enter would clear one tile after another.
  <dialog.Dialog
    class="puzzles"
    aria-label="Puzzles"
    on.close={on.close()}
    on.keydown={if event.key == "Enter" and event.repeat { event.prevent_default() }}
  >
    <DialogHeader title="Puzzles" note="{found} of {songs.size} found" on.close={on.close()}/>
    <ol>
      for number in 1..=songs.size {
        <li><NumberedTile number={number} on.choose={choose(:numbered(number))}/></li>
      }
    </ol>
    <footer>
      <p>"A star is for finding a tune in the fewest moves, with no hint."</p>
      <button on.click={on.make()}><Icon name={icons.pencil}/>"Make a puzzle"</button>
      <button on.click={compose()}>
        <Icon name={icons.sparkles}/>
        "Compose a new one"
      </button>
    </footer>
    <HandmadeSection on.choose={choose(:handmade(value))}/>
    if not records.played_compositions.is_empty() {
      <ShapeFinder/>
      <h3>"Composed puzzles"</h3>
      <ol class="composed">
        for number in records.played_compositions {
          <li><NumberedTile number={number} on.choose={choose(:numbered(number))}/></li>
        }
      </ol>
    }
  </dialog.Dialog>
}

view HandmadeSection(on.choose: Text) {
  live removed = removal.removals()
  live has_played_own = records.listed_handmade.any(listed => {
    records.of(:handmade(listed.code)).is_mine and not records.can_remove(listed.code)
  })

  if not records.listed_handmade.is_empty() {
    <h3>"Handmade"</h3>
    <ol class="handmade">
      for at, listed in records.listed_handmade {
        <li>
          <HandmadeTile
            code={listed.code}
            recipe={listed.recipe}
            on.choose={on.choose(listed.code)}
          />
          if records.can_remove(listed.code) {
            <RemoveButton listed={listed} at={at} on.remove={@removed.remove(listed, at)}/>
          }
        </li>
      }
    </ol>
    if @has_played_own {
      <p class="kept">
        "A puzzle that’s won or unfinished has no Remove, so that you can find it again."
      </p>
    }
  }
  <RemovalNews removed={@removed}/>
}
