// A tune that's being written, with its title and par.
import json { Json }
import unicode
import ./music { Bar, Tune }
import ./recipe { Length, Par }

const longest_loop = 32

pub type LowBar = Int where 1 <= it < music.marked_bar

// `notes` goes on past the loop's end, so that shortening the loop loses none of them.
pub data Draft {
  notes: List<LowBar?> = List.filled(longest_loop, none),
  length: Length = 24,
  title: Text = "",
  par: Par = 3,
} where notes.size == longest_loop

pub Draft is Json

pub fn Draft.tune(self) -> Tune {
  List.filled_by(@length, pulse => @notes[pulse].map(bar => Bar(bar)))
}

// Places a note, or clears it if it's there already.
pub fn Draft.press(edit self, pulse: Size, bar: LowBar) {
  claim self == Draft { ..old self, notes: @notes }
  claim every other, note in @notes { other == pulse or note == old @notes[other] }

  @notes[pulse] = if @notes[pulse] == bar { none } else { bar }
}

pub fn Draft.clear_notes(edit self) { @notes = List.filled(longest_loop, none) }

pub fn shortened(title: Str) -> Text { unicode.first_graphemes(title, recipe.longest_title) }

pub fn Draft.puzzle_title(self) -> Text {
  title = shortened(@title)
  if unicode.trim(title).is_empty() { "Untitled" } else { title }
}
