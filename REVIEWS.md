# Reviews

## 2027-01-08, at 80b110e

One bug was found, in the page's layout on a phone. None was found in the puzzle's rules.

### Bug: on an upright phone, the buttons jump, and a second tap can sow wrong marks

**Input.** Use a touch screen of 390 by 844, and a blank Kitchen Plot.

1. Tap Show ways, Small hint, and then Sow this way.
2. Scroll down 234 of the page's 274 pixels.
3. Tap Undo, and 0.7 seconds later, tap the same spot again.

**Right answer.** Two moves are taken back, and the field is blank, as it is without step 2. A button
shouldn't move from under the finger that's pressing it, and taps meant for Undo shouldn't add marks.

**What it did.** At the first tap, the whole page jumped down 137 pixels, which put Sow this way where
Undo had been. The second tap pressed that, and saved `#### #x#x` as the top two rows (`#` is sown, and
`x` is crossed off). Four of those marks are wrong. If the second tap came within 0.4 seconds, it did
nothing at all.

Nudge, Small hint and Hint make the page jump too, by 155 to 209 pixels if it's scrolled to the bottom.
A second tap then misses, or lands on Show ways. At 375 by 667 and at 390 by 664, the player has to
scroll to reach those buttons. They stayed put at 844 by 390 and at 667 by 375.

### For the owner to decide

- **"Start over" asks nothing, and a reload or a change of field makes it final.** Two hints, Start over
  and a reload left a blank field, with Undo unavailable. The README says so, but on a phone the button
  is an unlabeled icon in the same row as Undo.
- **A damaged save blanks every field, without a word.** With the last five characters cut from "diary",
  all marks and ticks were gone. The old text is kept under "diary.unread", where no player would look.
- **A drag in the strip goes on along another furrow if a key selects one.** In the Kitchen Plot, choose
  the north–south 1 2 2, and hold the mouse down on the strip's second plot. Press H, move one pixel and
  let go. That also sows row 1, column 2, which is bare and lies in the hint's furrow. T, N and M carry
  the drag over too.
- **Undo goes back 1,000 moves at most,** which the README doesn't say. After 1,201 more moves, a
  "Start over" couldn't be taken back.
- **A reload can change a tab's field.** With the Kitchen Plot in one tab, choose Goose Acre in another.
  The first tab then reloads into Goose Acre, though no work is lost.
- **When storage is full, the notice's "Dismiss" is white on cream,** and can hardly be read.

### What else was tried

All play was in the built page, in Chromium. Phones were emulated.

- 4,480 random steps in the twelve fields and 16 of open country, compared with a separate model:
  clicks, signs, notes, nudges, both hints, rubbing out, the ways, undo, redo and Start over. The saved
  work, the selection, the signs' ticks, the captions and the advice's counts always agreed.
- The first 3,000 fields of each size in open country all generate, and no two signs overlap. The
  costliest of the first 500 estates loads in 0.6 seconds.
- Enter held on a button, Caps Lock, a double click outside a dialog, dark mode, signs with two-digit
  runs, and a sprouted field's rulers.
