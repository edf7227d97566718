# Reviews

## 2027-01-09, of e098e99

One bug was found. Everything below was seen in the built page, in Chromium.

### Bug: a second tab erases saved moves without making a move

**Input.** Open `?puzzle=500` in two tabs. In the first, press W, S, W, S, W, which gives "5 moves ·
par 3". In the second, press **Hint** and nothing else. Reload the first.

**Right answer.** "5 moves · par 3". The README says that if two tabs have the same puzzle, the browser
"keeps the one that moved last", and only the first tab has moved.

**What it did.** "0 moves · par 3". The five moves are gone, with no warning. A puzzle that you hid does
the same, as when you try your link in a new tab and then go back to the old one.

Ctrl+Z with nothing to undo erases them too, and can take a tile with it. Open a link that you were sent
in two tabs. Press W, S, W in one, where the list then has it as unfinished, and close that tab. Press
Ctrl+Z in the other, and reload. It's at 0 moves and isn't in the list, though every puzzle that's left
unfinished must open from there.

### For the owner to decide

1. **A try with a hint or a win can never be removed.** Hide Lamb at par 4, press Hint, turn a ring and
   press Start over. Its tile says "unfinished", with no Remove, and winning it won't bring one. The
   ticket asks for Remove on "the tiles of puzzles that I hid". This is the README's open question.
2. **A second tab makes up for a hint.** Open puzzle 1 in two tabs, press Hint in one, and follow it in
   the other. That earns a star. The README says that only leaving a puzzle at its answer makes up for
   a hint, but also that the tab which moved last is kept.
3. **Undo can put a tile back in the wrong place.** Hide A, B and C, and remove A. In another tab that
   has A open, turn a ring and press Start over. Undo in the first then gives A, C, B, and not C, B, A.
4. **A number past 99,999 opens another puzzle, and doesn't say so.** `?puzzle=100000` opens the first
   unsolved one, though the README says that "any later number" is composed. So does `?puzzle=500.`,
   with a sentence's full stop on its end.
5. **The page can settle for a far easier start than a repetitive tune has.** Asked for par 6, 200 tries
   at `....333....333.....3..3.33....` got it 129 times, and got par 3 in 31. (These were counted in a
   native build.) The page says when it falls short, but not that hiding again may do better. Lamb and
   two other ordinary tunes got par 6 every time.

### Tried, with no fault found

- **Remove and Undo:** double clicks and double taps at five window sizes, each of which removed one tile
  and opened nothing; shortcuts pressed in the list; and long, right-to-left and emoji titles at 390 px.
- **Links:** 17 odd titles, of which 16 were opened in a second browser too; an empty code, a cut one and
  one with a tracking parameter; and forged ones that begin solved, are one player's, have no answer,
  have bar 6 in the tune, or have a wrong par, turn or title.
- **Play:** about 1,600 random presses, keys and drags with 74 reloads, which gave no error and lost no
  move; a held Enter on buttons; and full storage, which the page reports.
- **Sound:** on the real audio clock, strokes were booked evenly through moves and a change of speed, and
  on alternate sides at Slow. Nobody listened.
- **The rules, in a native build:** every number up to 99,999 composes. Of 45,000 tunes, mostly
  repetitive, each that was hidden opened from its code, and was solved from twelve muddles. A separate
  search of every move agreed with 479 pars, and with 52 refusals of a tune that's always produced. It
  gave up on 435 larger puzzles.
- **Time:** the slowest of those tunes took up to 0.56 s to hide in Chromium.
