# Reviews

The four bugs below have been fixed, as have the first review's points 2 and 4. The owner wants no
change for the other points.

## 2027-01-09, of e098e99

One bug was found. Everything below was seen in the built page, in Chromium.

### Bug: a second tab erases saved moves without making a move

**Input.** Open `?puzzle=500` in two tabs. In the first, press W, S, W, S, W, which gives "5 moves ·
par 3". In the second, press **Hint** and nothing else. Reload the first.

**Right answer.** "5 moves · par 3". The README says that if two tabs have the same puzzle, the browser
"keeps the one that moved last", and only the first tab has moved.

**What it did.** "0 moves · par 3". The five moves are gone, with no warning. A puzzle that you hid does
the same, as when you try your link in a new tab and then go back to the old one.

Ctrl+Z with nothing to undo erases them too, and can take a tile with it. Open a link that you were sent
in two tabs. Press W, S, W in one, where the list then has it as unfinished, and close that tab. Press
Ctrl+Z in the other, and reload. It's at 0 moves and isn't in the list, though every puzzle that's left
unfinished must open from there.

### For the owner to decide

1. **A try with a hint or a win can never be removed.** Hide Lamb at par 4, press Hint, turn a ring and
   press Start over. Its tile says "unfinished", with no Remove, and winning it won't bring one. The
   ticket asks for Remove on "the tiles of puzzles that I hid". This is the README's open question.
2. **A second tab makes up for a hint.** Open puzzle 1 in two tabs, press Hint in one, and follow it in
   the other. That earns a star. The README says that only leaving a puzzle at its answer makes up for
   a hint, but also that the tab which moved last is kept.
3. **Undo can put a tile back in the wrong place.** Hide A, B and C, and remove A. In another tab that
   has A open, turn a ring and press Start over. Undo in the first then gives A, C, B, and not C, B, A.
4. **A number past 99,999 opens another puzzle, and doesn't say so.** `?puzzle=100000` opens the first
   unsolved one, though the README says that "any later number" is composed. So does `?puzzle=500.`,
   with a sentence's full stop on its end.
5. **The page can settle for a far easier start than a repetitive tune has.** Asked for par 6, 200 tries
   at `....333....333.....3..3.33....` got it 129 times, and got par 3 in 31. (These were counted in a
   native build.) The page says when it falls short, but not that hiding again may do better. Lamb and
   two other ordinary tunes got par 6 every time.

### Tried, with no fault found

- **Remove and Undo:** double clicks and double taps at five window sizes, each of which removed one tile
  and opened nothing; shortcuts pressed in the list; and long, right-to-left and emoji titles at 390 px.
- **Links:** 17 odd titles, of which 16 were opened in a second browser too; an empty code, a cut one and
  one with a tracking parameter; and forged ones that begin solved, are one player's, have no answer,
  have bar 6 in the tune, or have a wrong par, turn or title.
- **Play:** about 1,600 random presses, keys and drags with 74 reloads, which gave no error and lost no
  move; a held Enter on buttons; and full storage, which the page reports.
- **Sound:** on the real audio clock, strokes were booked evenly through moves and a change of speed, and
  on alternate sides at Slow. Nobody listened.
- **The rules, in a native build:** every number up to 99,999 composes. Of 45,000 tunes, mostly
  repetitive, each that was hidden opened from its code, and was solved from twelve muddles. A separate
  search of every move agreed with 479 pars, and with 52 refusals of a tune that's always produced. It
  gave up on 435 larger puzzles.
- **Time:** the slowest of those tunes took up to 0.56 s to hide in Chromium.

## 2027-01-09, of 59ec761

This review looked where the one above didn't, and found three bugs. Everything below was seen in the
built page, in Chromium. Touch screens were emulated.

### Bug: dragging an inner fragment onto an outer one usually turns the ring instead

**Input.** Open `?puzzle=3`, which teaches trading, and press **Hint**. It says "Trade the glowing ones,
outer fragment 2 and inner fragment 3". Drag the middle of the glowing inner one straight to the middle
of the glowing outer one, and let go.

**Right answer.** They're traded, which wins. The README and How to play say "Trade by dragging a
fragment to the other ring", and the same drag the other way round does win.

**What it did.** It turned the inner ring three steps counterclockwise, traded nothing, counted a move
and used up the hint. Fast and slow drags do the same, as does a finger. In puzzles 3 and 12, 32 of the
41 straight drags from an inner fragment to an outer one turned the ring: all but those to the nearest
one. All 41 from outer to inner traded. The tests do want a turn that drifts over the other ring to
stay a turn, but this drag leaves its ring and never goes round it.

### Bug: Back shows an unfinished puzzle as it once was, and the next move erases the newer ones

**Input.** In one tab, open `?puzzle=500` and press W. Type the page's bare address, choose No. 500 in
**Puzzles**, and press S, W, S, W, which gives "5 moves · par 3". Press the browser's Back button. Then
press S, and reload.

**Right answer.** 5 moves after Back, and 6 at the end, since "an unfinished puzzle is found as it was
left". The README's only exception is a second tab, and there's none here.

**What it did.** "1 move" after Back, and "2 moves" at the end. The later moves are gone, with no
warning. Pressing Hint in place of S erases them too. A win made in between is kept.

### Bug: on a phone, the page is wider than the screen

**Input.** Open `?puzzle=12` on a touch screen 360 px wide. A narrow window with a mouse doesn't show
this, since its text and buttons are smaller.

**Right answer.** The page fits, as it does with a mouse at that width.

**What it did.** It's 394 px wide, and scrolls sideways. **Hint** runs from 315 to 394 px, so its word
is off the screen. The list and the editor are pushed off too, which cuts the editor's Close button and
its last column of notes. It also overflows at 375 px, and at the ticket's 390 px, there by 4 px at
first and by 14 at ten moves. It fits at 412. The font was Liberation Sans, and a phone's will differ.

### For the owner to decide

1. **Typing into a full title deletes its end.** With "Happy birthday to you, dear Grandma Rose", which
   is 40 characters, type "Oh " at the start. It now ends "Grandma R", and Ctrl+Z doesn't bring the rest
   back.
2. **Hide it can open an earlier try, with its moves and hint.** A tune with no rests has few starts at
   par 1. Hiding `123454321234543215` for the third time, under one title, gave a link that had been
   played. It opened at "3 moves · par 1" and added no tile, though the README says "scrambles them
   afresh".
3. **Playing the draft forgets a pause.** Pause the rings, play and stop the draft, close the editor and
   turn a ring. The music starts, though a move starts it only "unless you've paused it".
4. **The letter keys need a Latin layout.** With a Russian one, the key in W's place does nothing.

### Tried, with no fault found

- **Par and hints, on large puzzles too:** a separate search, with a table of every order of up to ten
  fragments, agreed with all 262 pars that it was given. Those were the twelve written puzzles, 100
  composed ones and 150 handmade ones, and 85 had ten fragments. After 25 random moves on each, the
  hints won in just the fewest moves, and none took over 20 ms.
- **The sound that comes out:** each of the twelve bars has its pitch, nothing clips, even after a win,
  and three minutes of play piled up no audio nodes. Nobody listened.
- **Presses:** a double click on Make a puzzle, Hide it and Compose a new one, at six window sizes,
  pressed nothing that came up under it. Also a second finger in a drag, a cancelled touch, Caps Lock,
  and shortcuts with How to play open.
- **The editor:** a title typed through an input method, shortening and clearing a draft as it plays,
  and hiding a tune from the damaged link's page.
- **Storage:** if it's blocked, the page plays and says that it can't save. If what's saved is cut
  short, the page starts afresh and keeps a copy of the text.
