// Taking my spare tries out of the list, and putting them back.
import ./recipe { Recipe }
import ./records { Listed }
import ./tiles

const undo_id: HtmlName = "undo-removal"

fn remove_id(code: Str) -> HtmlName { "remove-{code}" }

// What has been removed since the list opened. A button that's pressed may go, so this also passes
// the focus on.
pub helper removals() {
  // The latest is last.
  pub var stack = List<Listed>()
  pub var put_back: Recipe? = none

  pub fn remove(listed: Listed, at: Size) {
    if not records.remove(listed.code) { return }
    @stack.push(listed)
    @put_back = none
    focus_near(at)
  }

  pub fn undo() {
    listed = @stack.pop() else return
    records.restore(listed.code)
    @put_back = listed.recipe
    if @stack.is_empty() { tiles.focus(listed.code) }
  }
}

// Goes to the tile that has taken this place, or else to the last, or else to Undo.
fn focus_near(at: Size) {
  left = records.listed_handmade
  neighbor = left.get(at) else left.last() else return Window.focus(undo_id)
  code = neighbor.code
  if records.can_remove(code) { Window.focus(remove_id(code)) } else { tiles.focus(code) }
}

// Several tries at one tune have the same name, so only their places tell them apart.
pub view RemoveButton(listed: Listed, at: Size, on.remove) {
  <button
    id={remove_id(listed.code)}
    class="plain remove"
    aria-label="Remove {tiles.name_of(listed.recipe)}"
    aria-description="Tile {at + 1} of {records.listed_handmade.size}"
    on.click={on.remove()}
  >
    "Remove"
  </button>
}

pub view RemovalNews(removed: removals) {
  latest = removed.stack.last()?.recipe

  <div class="removal" class.has-news={removed.put_back is not none or latest is not none}>
    <p role="status">
      // The key has a screen reader told again when the words are the same.
      <span key={removed.stack.size}>
        if removed.put_back is some(recipe) { <tiles.Name recipe={recipe}/>", is back. " }
        if latest is some(recipe) { <tiles.Name recipe={recipe}/>", was removed." }
      </span>
    </p>
    if latest is some(recipe) {
      <button
        id={undo_id}
        aria-description="Puts back {tiles.name_of(recipe)}"
        on.click={removed.undo()}
      >
        "Undo"
      </button>
    }
  </div>
}
