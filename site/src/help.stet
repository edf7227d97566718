// The dialog that explains the game, and where its music comes from.
import widgets/dialog
import widgets/shortcuts
import ./dialog_header { DialogHeader }
import ./keys

pub view Help(on.close) {
  <dialog.Dialog class="help" aria-label="How to play" on.close={on.close()}>
    <DialogHeader title="How to play" on.close={on.close()}/>
    <p>
      "Two players share a xylophone, and strike in turn. Each ring is one player’s part. The gold "
      "notes are those below the marked bar, and at full speed your ear joins them into a melody. "
      "Make that melody the tune you’re given, in the same rhythm. It may start anywhere in the loop."
    </p>
    <ul>
      <li>
        <strong>"Turn"</strong>" a ring by dragging it round. However far it goes, that’s one move."
      </li>
      <li><strong>"Reverse"</strong>" a fragment by pressing it twice."</li>
      <li>
        <strong>"Trade"</strong>
        " by dragging a fragment to the other ring, or by pressing one in each."
      </li>
    </ul>
    <p>
      "The middle of the wheel shows the melody that you’re making, with higher notes further out. "
      "A bright dot is in place, and a dashed one is a note that the tune still needs. "
      "Par is the fewest moves that will do. With headphones, Slow puts a player on each side."
    </p>
    <p>
      "To hide a tune of your own, choose "<strong>"Make a puzzle"</strong>" under Puzzles. Write "
      "a loop in which each player has some notes, and give it a title and a par. Your draft is "
      "kept. "<strong>"Hide it"</strong>" fills the rests with high notes and scrambles the rings, "
      "and tells you if it can’t reach that par, or if the tune needs changing."
    </p>
    <p>
      <strong>"Copy link"</strong>" gives a friend the same puzzle from its start, with none of "
      "your moves, hints or wins. The link holds the whole puzzle, so send all of it. Puzzles "
      "lists those that you hid under Handmade, with any that you were sent and have played. Each "
      "has its own win and star."
    </p>
    <p>
      <strong>"Remove"</strong>" takes a puzzle that you hid out of the list, and "
      <strong>"Undo"</strong>" puts it back until the list closes. Its link goes on working, and "
      "it’s listed again if you play it. One that’s won or unfinished has no Remove. If you’ve only "
      "made moves on it, with no hint, Start over gives it one again."
    </p>
    <div class="wide-only"><shortcuts.Sheet commands={keys.commands}/></div>
    <p class="source">
      "The idea comes from the amadinda, the log xylophone of Buganda, in Uganda, whose composers have "
      "long hidden songs this way. The tunes and the tuning here aren’t theirs."
    </p>
  </dialog.Dialog>
}
