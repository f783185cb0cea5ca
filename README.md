# Turning at the Hedge

A shading puzzle on a canvas. Two ox teams have plowed an irregular field, one east–west and one
north–south, doubling back at the hedges. Each winding furrow has a list of its sown runs, but nobody
saw which end the oxen started from. Work out which plots were sown, and the field sprouts.

There are twelve named fields, and open country, which makes more in three sizes.

## Playing

Run `stet run --watch`, and open the address that it prints. Stet's pages are experimental, and this
one has only been tried in Chromium.

- Click or drag to sow, in the field or in the strip below it. The right button or Shift crosses off.
- Two fingers zoom, and move about the zoomed page. One finger marks, zoomed or not.
- Choose a sign to straighten its furrow in the strip, where its list is drawn to scale from each end.
- "Starts at A" and "Starts at B" stand an ox at that end, as your own reminder.
- "Nudge" selects the easiest furrow, and says how many ways it has left and how many plots they
  settle. A *way* is a placement of a furrow's list that fits its marks.
- "Show ways" draws the selected furrow's ways one at a time, and under the strip, what each end's
  ways agree on. A noted start narrows the ways, but not those two rows. It never uses the answer.
- "Sow this way" marks the furrow's blank plots as shown. That's your own move, and it may be wrong.
- "Small hint" marks and rings one blank plot that the selected furrow decides: the one nearest its noted
  start, or else nearest A. If there's none, it does that in the furrow that Nudge would select. It says
  whether the plot is sown or bare, and how many ways Show ways has there. It's one move, and leaves
  noted starts alone. A note that leaves no way counts as none.
- "Hint" fills in what one furrow decides, and says how many placements are left from each end.
- "Fields" shows which have sprouted, and which are half done.
- "How to play" lists the keys. Your work is kept in the browser.

## What the page must always do

- No plot or button moves because a field's words appear, change or go, however far the page is scrolled.
  So the advice, the caption and the strip's heading each keep the room that their longest words take.
- A pinch changes no mark, no noted start, and nothing that Undo or Redo would do. A second finger calls
  off the first one's stroke, and begins none. That holds even if it lands outside the field and the
  strip, since the browser zooms then too. It doesn't call off a mouse's stroke or a pen's.
- A drag in the strip marks only plots of the furrow that it began in. Once another is selected, it takes
  no more, even if its own is selected again. Letting go saves those that it had, as one move.
- On a small screen, the report of a wrong mark is in view as soon as it's asked for. Its words are above
  the strip, or over the title on a short, wide screen, and its button is between the two start buttons.
  So it covers no plot, sign or button. If that place is scrolled away, it stays at the top of the screen,
  and passes behind the buttons that ask for it.
- When the browser restarts its graphics, every canvas is drawn again as it was, with no move, resize or
  reload. That changes no mark, no noted start, and nothing that Undo or Redo would do.

## Where the brief was silent

- A blank plot counts as bare, so a field is solved without crossing anything off.
- Hint ignores the start that you've noted. Only marks can rule out a direction.
- A small hint never trusts a noted start, even a right one. It passes over a plot that only the note
  would settle, and uses the note just to choose among the plots that are decided, and to count the ways.
- While any mark is wrong, a hint marks nothing. It names the furrow, and offers to rub out the wrong
  marks. That's the only use that a hint makes of the answer, and a nudge and a small hint do the same.
- Nudges and hints of both sizes leave out a drag that's still under way, and are unavailable in a
  sprouted field. A list in their words never breaks across lines.
- The easiest furrow has the fewest ways, of those that decide a blank plot. Ties go to more plots
  decided, then east–west, then the end A furthest north, then furthest west. Noted starts are ignored.
- A list that reads the same from both ends has each way once, "from either end". Ways from A come
  before those from B, each ordered by how near that end the first run lies, then the second, and so on.
- Show ways goes back to way 1 when it's switched on, and at any change of the selected furrow, its
  marks or its noted start. A drag counts while it's under way, as it does for the signs.
- Show ways goes off with a change of field or a reload. In a sprouted field it's unavailable, like
  Nudge, but if it was on, it comes back after an undo or "Start over".
- In a sprouted field, the true start's ruler lies under its crops. Both do if the list reads the same
  from both ends.
- A field is half done if it has a mark or a noted start and isn't solved, even if it sprouted before.
- A team turns only where the hedge runs along both passes, and at most twice in a furrow. No furrow
  is more than twice as long as its field is wide, so a few don't turn at all.
- A field that has sprouted takes no more marks until you undo or start over, even from a stroke that
  was under way when another tab solved it.
- Undo goes back 1,000 moves at most, and lasts until you leave the field, reload, or change that field
  in another tab. After that, "Start over" can't be taken back. An undo also calls off a drag, and no
  other key does.
- A held key acts once, unless it moves the cursor, steps through the ways, undoes or redoes.
- Open country offers the next field of each size, and any earlier one that you've begun again.
- If the saved work can't be read, the page starts afresh without saying so. Its next save keeps the old
  text under "diary.unread".

## The rules, and how they're checked

The rules are in `site/src/rules`, which has no vars or views. A furrow *decides* a plot if all of its
ways, from both ends, agree on it. A mark is *wrong* if it differs from the field's solution.

These are proved for every input:

- **A field counts as solved just when every furrow's sown runs match its list exactly,** from one end
  or the other, with a gap between runs (`runs`, `puzzle`).
- **A hint marks just the blank plots that one furrow decides,** and there's at least one. It uses the
  selected furrow if that decides a blank plot (`hints`). The search for a furrow's ways finds them all,
  and nothing else (`placements`).
- **A hint never gives a wrong mark.** If a mark is already wrong, it marks nothing, and names a furrow
  that has one (`hints`).
- **There's always a next hint until the field is solved,** whatever has been marked on its soil, and
  in whatever order (`hints`, `puzzle`).
- **An unsolved field with no wrong mark always has a nudge.** Its furrow decides a blank plot, and no
  other that does has fewer ways, though counting those is only tested. A hint straight after it fills
  just as many plots as it said, in that furrow (`nudges`).
- **A small hint changes just one plot, which was blank, and an unsolved field with no wrong mark always
  has one.** Its furrow decides that plot, whichever start is noted, and the mark is never wrong
  (`small_hints`).
- A small hint uses the selected furrow if that decides a blank plot, and otherwise the nudge's. Of
  those plots it takes the nearest to the noted start, and it counts the ways from that end. If there's
  no note, or the note leaves no way, it takes the nearest to A and counts them all (`small_hints`).
- **The ways to step through are all that the marks and the noted start allow,** each once, and nothing
  else. Each names the end that it's from. A step goes to the next or the one before, and wraps (`ways`).
- In Show ways, an end's row has a plot sown, or bare, just when all of that end's ways do. The end is
  ruled out just when it has no way left (`ways`).
- Sowing a way fills each of the furrow's blank plots as the way has it, and changes no other (`ways`).
- **Every puzzle has exactly one solution, and needs no guess.** A field is refused as a puzzle just
  when a player who takes one furrow at a time would have to guess (`puzzle`).
- **Each team plows every plot of soil once, and nothing else.** A furrow is unbroken, and turns only
  where a hedge runs along both passes, at most twice. It never starts or stops in the middle of a pass
  (`plowing`, `puzzle`).
- The turns that are found for the strip are just where the furrow has them. A solved furrow's start is
  the end that its list reads from, if only one will do (`plowing`, `furrows`).
- In open country, no furrow is more than twice as long as its field is wide (`generator`).
- A furrow counts as matched just when its runs match its list, and as impossible just when no way
  is left (`furrows`).
- A drag marks each of its plots that's blank or marked as its first plot was, and changes no other. A
  click always changes its plot (`stroke`).
- A move is recorded whole if its tab had the field's latest work, and never changes another field's
  (`diary`).
- If its tab had missed another tab's work, a move changes no mark that the player hadn't seen (`diary`).
  It's only tested that such a move takes effect, and that it keeps the other tab's noted starts.
- A field's work is read back just when it has the field's size and no mark beyond the hedge. Otherwise
  the field is blank (`diary`, `work`).

The proofs stop in two places. They're about calls that return, so they don't show that a search ends
or that nothing panics, except that looking up a furrow through a plot of soil never does. And they
don't cover what the page passes to the rules, such as the plots that a drag crossed, or what it does
with their answers, such as saving them in the browser.

These are checked at run time, on every call: that a plot whose furrow is looked up has soil, that the
marks given to a hint or a nudge, or judged as a solution, have the field's size, that a way which is
sown has its furrow's length, and that work which is saved or given to a small hint has no mark beyond
the hedge. The generator also measures each field's effort, and passes over one that takes more than its
size allows.

These are only tested:

- Each title keeps its puzzle. That's checked for the twelve fields, and for 63 of each size in open
  country, including the first 60. No two fields share a title.
- None of the twelve fields is refused, none has a furrow over twice its width, and they never get
  easier.
- The generator finds a field, whose lists fit their signs. At least three lists in four have a
  direction to deduce, and a furrow's position doesn't give that away.
- A team does turn where it can.
- The order of the ways, and how a nudge breaks ties. Each is compared with a slow model.
- Nudging, showing and stepping leave the work, Undo and Redo alone.
- One Undo takes back a small hint, which is saved, rings its plot and leaves noted starts alone.
- A list in a nudge or a hint is written with no-break spaces.
- When Show ways goes off or back to way 1, and that a nudge or a small hint reports a wrong mark as
  Hint does.
- Which fields open country offers, and which are shown as half done.
- That nothing moves when words change, at seven sizes of screen, each scrolled to its end.
- That two fingers mark nothing, and that they zoom and move about the page (`test/pinch.mjs`).
- That a drag in the strip keeps to its furrow, whichever key is pressed.
- That the report of a wrong mark is in view and covers nothing, at ten sizes of screen.
- That every canvas comes back after a real restart of Chromium's graphics (`test/graphics_restart.mjs`).
- How effort is measured, and the limit for each size.
- All that the page does and draws: dragging and interrupted touches, double clicks, keys, undo,
  saving, two tabs, resizing, a phone held either way, the signs, the strip, the way that's drawn, its
  caption and its rows, the words of a hint or a nudge, a hint's counts, and the sprouting. The
  page tests read the marks back from the canvases' pixels, in all twelve fields and the first of each
  size in open country. They drag over ponds and hedges, and along strips of 3 to 20 plots.

## The code

`site/src/draw` draws, in units of one plot. `game`, `selection`, `advice`, `showing` and `sprouting`
hold the state, and the other files in `site/src` are the views, their words and their keys.

Saved work is found by its field's title. So if you change a map or the generator, give the field a new
title, or old marks may appear on the new puzzle. The fingerprints in `rules/farm.tests` are there to
catch that.

The page uses Stet's look, icons, dialog, tooltips, shortcuts and extra/undo. It leaves out toasts,
because a hint's explanation has to stay while it's studied, and tabs, because choosing a team redraws
the one field and doesn't change panels. It leaves out extra/zoomable and extra/gestures, because they
pan with one finger, which marks here, and because the browser's own zoom enlarges the whole page. It
leaves out widgets/floating, because a box beside the button that was pressed would cover other buttons.

The scripts in `test` drive the built site in Chromium, with node, for what a page test can't do.
