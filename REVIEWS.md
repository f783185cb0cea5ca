# Reviews

## 2027-01-08, at 80b110e

One bug was found, in the page's layout on a phone. None was found in the puzzle's rules.

### Bug: on an upright phone, the buttons jump, and a second tap can sow wrong marks

**Input.** Use a touch screen of 390 by 844, and a blank Kitchen Plot.

1. Tap Show ways, Small hint, and then Sow this way.
2. Scroll down 234 of the page's 274 pixels.
3. Tap Undo, and 0.7 seconds later, tap the same spot again.

**Right answer.** Two moves are taken back, and the field is blank, as it is without step 2. A button
shouldn't move from under the finger that's pressing it, and taps meant for Undo shouldn't add marks.

**What it did.** At the first tap, the whole page jumped down 137 pixels, which put Sow this way where
Undo had been. The second tap pressed that, and saved `#### #x#x` as the top two rows (`#` is sown, and
`x` is crossed off). Four of those marks are wrong. If the second tap came within 0.4 seconds, it did
nothing at all.

Nudge, Small hint and Hint make the page jump too, by 155 to 209 pixels if it's scrolled to the bottom.
A second tap then misses, or lands on Show ways. At 375 by 667 and at 390 by 664, the player has to
scroll to reach those buttons. They stayed put at 844 by 390 and at 667 by 375.

### For the owner to decide

- **"Start over" asks nothing, and a reload or a change of field makes it final.** Two hints, Start over
  and a reload left a blank field, with Undo unavailable. The README says so, but on a phone the button
  is an unlabeled icon in the same row as Undo.
- **A damaged save blanks every field, without a word.** With the last five characters cut from "diary",
  all marks and ticks were gone. The old text is kept under "diary.unread", where no player would look.
- **A drag in the strip goes on along another furrow if a key selects one.** In the Kitchen Plot, choose
  the north–south 1 2 2, and hold the mouse down on the strip's second plot. Press H, move one pixel and
  let go. That also sows row 1, column 2, which is bare and lies in the hint's furrow. T, N and M carry
  the drag over too.
- **Undo goes back 1,000 moves at most,** which the README doesn't say. After 1,201 more moves, a
  "Start over" couldn't be taken back.
- **A reload can change a tab's field.** With the Kitchen Plot in one tab, choose Goose Acre in another.
  The first tab then reloads into Goose Acre, though no work is lost.
- **When storage is full, the notice's "Dismiss" is white on cream,** and can hardly be read.

### What else was tried

All play was in the built page, in Chromium. Phones were emulated.

- 4,480 random steps in the twelve fields and 16 of open country, compared with a separate model:
  clicks, signs, notes, nudges, both hints, rubbing out, the ways, undo, redo and Start over. The saved
  work, the selection, the signs' ticks, the captions and the advice's counts always agreed.
- The first 3,000 fields of each size in open country all generate, and no two signs overlap. The
  costliest of the first 500 estates loads in 0.6 seconds.
- Enter held on a button, Caps Lock, a double click outside a dialog, dark mode, signs with two-digit
  runs, and a sprouted field's rulers.

## 2027-01-08, a second look, at 04d29b6

The code is as it was above, so that review's findings still stand. One more bug was found, a small one
in the drawing. None was found in the puzzle's rules or in saving.

### Bug: the field vanishes when the browser restarts its graphics

**Input.** Open a blank Kitchen Plot at 1280 by 800, and press H. Then have Chromium restart its GPU
process, as it does after a graphics crash. It was forced here, by the DevTools protocol's
`Browser.crashGpuProcess`.

**Right answer.** The field, its hedges and the strip are drawn again once the browser has restored the
canvases, since there's no puzzle to play without them.

**What it did.** Ten seconds later, all three were still blank, and the signs stood on empty grass.
Another H brought back the furrows and the strip, but not the hedges, which stayed away until the window
was resized. World's End went blank too. No work was lost.

### For the owner to decide

- **A pinch on the field sows plots, and doesn't zoom.** In World's End at 390 by 844, a plot is 24 pixels
  wide, so a player may well try it. Spreading two fingers from row 6, column 6 saved four sown plots in
  that row. A swipe to scroll sows too. The same pinch on the title does zoom.
- **On a short screen, the report of a wrong mark is out of sight,** so a hint seems not to have worked.
  Sow a bare plot, and ask for a small hint. None of its words show at 640 by 360, and only their top edge
  at 844 by 340. At 844 by 390 and 390 by 844, "Rub out wrong marks" has to be scrolled to.
- **A small hint passes over plots that the only way shown settles,** as the README's question says. Note
  "Starts at B" on the Kitchen Plot's 4 1 1, which is right, and switch on Show ways. Under "Way 1 of 1",
  four presses make `#.#..#.#`, and the fifth leaves the furrow with four plots blank. The ticket asks for
  the nearest plot, so `......##` at the second press. No mark was wrong.
- **Some keys depend on the keyboard's layout.** With a Russian layout's key events, M and ] did nothing.
  Nor did ] when typed with Option, as on a German Mac. The buttons do the same jobs.
- **In a dark high-contrast theme, the run lengths above the strip can hardly be seen.** They're dark
  brown on black.

### What else was tried

All play was in the built page, in Chromium. Phones, tablets, pens and keyboard layouts were emulated.

- The ticket's seven cases gave its marks and counts. Small hint is in view at both of its phone sizes,
  with the field, the strip and the stepping buttons, in all twelve fields.
- All twelve fields were solved by clicks, in order by "Next field", and then 30 estates by hints. With
  2,000 estates saved, a click took about 0.1 seconds, and "Fields" opened in 0.5.
- A tab that was frozen, and one brought back by Back, each caught up with another tab's moves and lost
  none. Play went on with storage blocked, with it cleared by another tab, and with a saved choice of a
  field that doesn't exist.
- A tap by a broad fingertip found every plot of World's End, at three phone sizes. Also tried: a pen, both
  mouse buttons at once, and a second click or tap on "Next field" and on "Rub out wrong marks".
- Each sign was selected in two fields at 37 window sizes, from 320 to 1,140 pixels wide. Nothing
  overflowed sideways. At 890 by 700, the field changes size by 4% with the team. Large fonts fit too.
- In the twelve fields and the first 299 of each size in open country, the nearest plot in line with each
  sign is in that sign's own furrow.
