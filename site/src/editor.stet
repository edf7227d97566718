// The dialog in which to write a tune, and hide it.
import icons { Icon }
import widgets/dialog
import ./desk
import ./dialog_header { DialogHeader }
import ./draft
import ./hider { Refusal }
import ./navigation
import ./note_grid { NoteGrid }
import ./playback
import ./recipe

pub view Editor(on.close) {
  var refusal: Refusal? = none

  task forget_refusal {
    restart on desk.tune

    @refusal = none
  }

  fn hide() {
    par = desk.current.par
    made = hider.hide(
      desk.current.puzzle_title(),
      desk.tune,
      par,
      Random.below(1 << 32),
    ) catch why {
      @refusal = why
      return
    }

    on.close()
    navigation.open_own(made, par)
  }

  <dialog.Dialog class="editor" aria-label="Make a puzzle" on.close={on.close()}>
    <DialogHeader title="Make a puzzle" on.close={on.close()}/>
    <p>
      "Press a note to place it, and again to clear it. The "<b class="outer">"Outer"</b>" and "
      <b class="inner">"Inner"</b>" players take turns, and each needs some of the tune."
      <span class="wide-only">" The arrow keys move among the notes."</span>
    </p>
    <div class="row">
      <div class="choice">
        "Pulses"
        <div class="segmented" role="group" aria-label="Pulses">
          for length in recipe.lengths {
            <button
              aria-label="{length} pulses"
              aria-pressed={desk.current.length == length}
              on.click={desk.set_length(length)}
            >
              "{length}"
            </button>
          }
        </div>
      </div>
      <button class="ghost end" on.click={desk.clear_notes()}>"Clear all notes"</button>
    </div>
    <NoteGrid/>
    <div class="row settings">
      <label class="title">
        <span>"Title "<small>"up to {recipe.longest_title} characters"</small></span>
        <input
          aria-label="Title"
          dir="auto"
          placeholder="Untitled"
          autocomplete="off"
          value={desk.current.title}
          on.input={type_title(value, event.is_composing)}
          on.compositionend={type_title(value, false)}
        />
      </label>
      <div class="choice">
        "Par"
        <div class="segmented" role="group" aria-label="Par">
          for par in 1..=recipe.hardest_par {
            <button
              aria-label="Par {par}"
              aria-pressed={desk.current.par == par}
              on.click={desk.set_par(par)}
            >
              "{par}"
            </button>
          }
        </div>
      </div>
    </div>
    <footer>
      if @refusal is some(why) { <p class="refusal" role="alert">{explanation(why)}</p> }
      <button on.click={playback.toggle_draft()}>
        if playback.mode == :draft {
          <Icon name={icons.square}/>
          "Stop the draft"
        } else {
          <Icon name={icons.music}/>
          "Play the draft"
        }
      </button>
      <button class="primary" on.click={hide()}><Icon name={icons.eye_off}/>"Hide it"</button>
    </footer>
  </dialog.Dialog>
}

fn explanation(refusal: Refusal) -> Text {
  match refusal {
    :no_notes => "This tune has no notes. Place at least one for each player."
    :all_one_players(:outer) => "This tune is all the outer player’s. Put a note on one of the inner player’s pulses, marked I."
    :all_one_players(:inner) => "This tune is all the inner player’s. Put a note on one of the outer player’s pulses, marked O."
    :always_produced => "Every arrangement would produce this tune, so there’d be nothing to find. Turn more of its notes into rests or other bars."
  }
}

// A word in Chinese or Japanese is spelled out at greater length before it's chosen.
fn type_title(typed: Str, is_composing: Bool) {
  if is_composing { desk.set_title(typed) } else { desk.set_title(draft.shortened(typed)) }
}
