# Turning at the Hedge

This is a shading puzzle for the browser. A *field* is a patch of soil inside a hedge, divided into square
*plots*, and you work out which were sown and which are bare. There are twelve named fields, and *open
country* makes more in three sizes.

Two ox *teams* have plowed the field, one east–west and one north–south. A straight stretch from hedge
to hedge is a *pass*, and a *furrow* is one pass or several, joined where the team doubled back. Its
ends are called A and B. Each furrow has a sign with a *list*, which gives the lengths of its *runs* of
sown plots, in order. Runs have a gap between them, and may bend around a turn. Nobody saw which end the
oxen started from, so a list may read from A or from B.

You *mark* a blank plot by sowing it or crossing it off, and a mark is *wrong* if it differs from the
solution. A blank plot counts as bare, so a field can be solved without crossing anything off, and then
it *sprouts*. A *way* is one arrangement of a furrow's runs, from either end, that fits its marks. A
furrow *decides* a blank plot if all of its ways, from both ends, agree on it.

## Running it

Run `stet run --watch`, and open the address that it prints. Stet's pages are experimental, and this one
has only been tried in Chromium. To check a change, run `stet prove --thorough`, and then
`stet test --thorough --scripts`.

## Your first furrow

The page opens in the Kitchen Plot, with the sign 4 1 1 selected. That furrow runs east along the top
row and back along the second. The *strip* below the field shows it straightened, from A to B, with its
list drawn to scale from each end as two *rulers*. It has just two ways. Here `#` is sown, `x` is crossed
off, and `.` is blank.

    plot      1 2 3 4 5 6 7 8
    from A    # # # # x # x #
    from B    # x # x # # # #

1. Both ways sow plots 1, 3, 6 and 8, so click those in the strip. It now shows `#.#..#.#`.
2. In the field, plots 3 and 6 lie together in the north–south furrow 1 2 2, which goes on to plot 4. That
   list has no run of three, so right-click plot 4 to cross it off. The strip shows `#.#x.#.#`.
3. Only the way from B is left. Drag from plot 5 to plot 8. The strip shows `#.#x####`, and the sign gets
   a tick.

Choose another sign to select its furrow. You can mark in the field just as in the strip, and Shift crosses
off like the right button. "Starts at A" and "Starts at B" *note* a start, by standing an ox there as your
own reminder. If you're stuck, ask for a *nudge*, which says where to look, or a *small hint* or a *hint*,
which make marks. "How to play" lists the keys.

## The rules

Under each heading, what is **proved** holds for every input, and the rest is **only tested**. The files
named are in `site/src/rules`. The next section says where the proofs stop.

### Fields

**Proved** (`runs`, `puzzle`, `plowing`, `furrows`, `generator`):

- A field is solved just when every furrow's runs match its list exactly, from one end or the other.
- Every puzzle has exactly one solution. A field is refused as a puzzle just when a player who takes one
  furrow at a time would have to guess.
- Each team plows every plot of soil once, and nothing else. A furrow is unbroken, and never starts or
  stops in the middle of a pass. It turns at most twice, and only where a hedge runs along both passes.
- In open country, no furrow is more than twice as long as its field is wide.
- A furrow counts as matched just when its runs match its list, and as impossible just when it has no way.
- The turns that are found for the strip are just those that the furrow has. A solved furrow's start is
  the end that its list reads from, if only one will do.

**Only tested:**

- A team does turn where it can. The named fields keep to the same limit on length, so a few furrows don't
  turn at all.
- None of the named fields is refused, and they never get easier.
- Open country always finds a field, whose lists fit their signs. At least three lists in four have a
  direction to deduce, and a furrow's position doesn't give that away.
- No two fields share a title, and each title keeps its puzzle. That's checked for the named fields, and
  for 63 of each size in open country, including the first 60.
- "Fields" shows which have sprouted, and which are *half done*: they have a mark or a note and aren't
  solved, even if they sprouted before. In open country, it offers the next field of each size, and any
  earlier one that you've begun again.
- A sprouted field takes no more marks until you undo or start over, even from a drag that was under way
  when another tab solved it. Nudges, hints and "Show ways" are unavailable there. The true start's ruler
  lies under the crops, and both do if the list reads the same from both ends.

### Marking and undoing

**Proved** (`stroke`): A drag marks each of its plots that's blank or marked as its first plot was, and
changes no other. A click always changes its plot.

**Only tested:**

- A drag in the strip marks only the furrow that it began in. Once another is selected, it takes no more
  plots, even if its own is selected again. Letting go saves those that it had, as one move.
- One finger marks, zoomed or not. Two fingers zoom and move about the page, and change no mark, no note,
  and nothing that Undo or Redo would do. A second finger calls off the first one's drag and begins none,
  wherever it lands. It doesn't call off a mouse's drag or a pen's.
- Undo goes back 1,000 moves at most. It lasts until you leave the field, reload, or change that field in
  another tab, and after that "Start over" can't be taken back.
- An undo calls off a drag, and no other key does.
- A held key acts once, unless it moves the cursor, steps through the ways, undoes or redoes.

### Nudges and hints

**Proved** (`hints`, `nudges`, `small_hints`):

- Until the field is solved there's always a next hint, whatever has been marked on its soil and in
  whatever order. If a mark is wrong, that hint marks nothing, and names a furrow that has one.
- Otherwise a hint marks just the plots that one furrow decides, and there's at least one.
- An unsolved field with no wrong mark always has a nudge. Its furrow decides a plot, and no other that
  does has fewer ways, though counting those is only tested. A hint straight after it fills just as many
  plots as it said, in that furrow.
- Such a field always has a small hint too, which marks just one plot that a furrow decides. It takes the
  nearest to that furrow's noted start, and counts the ways from that end. If there's no note, or the note
  leaves no way, it takes the nearest to A and counts them all.
- Neither size of hint gives a wrong mark. Both use the selected furrow if that decides a plot, and
  otherwise a small hint uses the nudge's.

**Only tested:**

- A nudge and a small hint report a wrong mark as a hint does, and the *report* offers to rub out the
  wrong marks. That's the only use that any of them makes of the solution.
- A note is never trusted, even a right one, so only marks can rule out an end. A nudge and a hint ignore
  notes altogether.
- A nudge selects its furrow, and says how many ways it has and how many plots they decide. Ties go to
  more plots decided, then east–west, then the end A furthest north, then furthest west.
- A hint says how many ways are left from each end.
- A small hint rings its plot, says whether it's sown or bare, and gives its count. It's one move, which
  is saved, and it leaves notes alone.
- All three leave out a drag that's still under way, and a list in their words never breaks across lines.

### Show ways

"Show ways" draws the selected furrow's ways one at a time, and a row under the strip for each end.

**Proved** (`ways`):

- The search for a furrow's ways finds them all, and nothing else. Those to step through are all that the
  note allows, each once, and each names the end that it's from. A step goes to the next or the one
  before, and wraps around.
- An end's row has a plot sown, or bare, just when all of that end's ways do. The end is ruled out just
  when it has no way left.
- "Sow this way" fills each of the furrow's blank plots as the way has it, and changes no other.

**Only tested:**

- It never uses the solution, so sowing a way is your own move, and may be wrong.
- A note doesn't narrow the two rows.
- Ways from A come before those from B, each ordered by how near that end the first run lies, then the
  second, and so on. A list that reads the same from both ends has its ways "from either end".
- It goes back to way 1 when it's switched on, and at any change of the selected furrow, its marks or its
  note. A drag counts while it's under way, as it does for the signs.
- It goes off with a change of field or a reload. If it was on when the field sprouted, it comes back after
  an undo or "Start over".
- Showing, stepping and nudging leave the marks, the notes, Undo and Redo alone.

### Saving

Your *work*, which is each field's marks and notes, is kept in the browser.

**Proved** (`diary`, `work`):

- A move is recorded whole if its tab had the field's latest work, and never changes another field's. If
  its tab had missed another tab's work, it changes no mark that the player hadn't seen.
- A field's work is read back just when it has the field's size and no mark beyond the hedge. Otherwise
  the field is blank.

**Only tested:**

- A move in a tab that had missed some work does take effect, and keeps the other tab's notes.
- If what's saved can't be read, the page starts afresh without saying so. Its next save keeps the old
  text under "diary.unread".

### The screen

The page has three layouts: *wide*, *upright* for a narrow screen, and *sideways* for a short one. These
rules are all **only tested**:

- No plot or button moves because a field's words appear, change or go, however far the page is scrolled.
  So the advice, the way's caption and the strip's heading each keep the room of their longest words.
- On a small screen, the report of a wrong mark is in view as soon as it's asked for, and covers no plot,
  sign or button. Its words are above the strip when upright, and over the title when sideways, and its
  button is between the two start buttons. If that place is scrolled away, it stays at the top of the
  screen, and passes behind the buttons that ask for it.
- When the browser restarts its graphics, every canvas is drawn again as it was, with no move, resize or
  reload. That changes no mark, no note, and nothing that Undo or Redo would do.

## Where the proofs stop

The proofs are about calls that return. They don't show that a search ends or that nothing panics, except
that looking up a furrow through a plot of soil never does. Nor do they cover what the page passes to the
rules, such as the plots that a drag crossed, or what it does with their answers, such as drawing or
saving them.

Some things are checked on every call instead. A plot whose furrow is looked up must have soil. Marks that
are given to a hint or a nudge, or judged as a solution, must have the field's size. A way that's sown
must have its furrow's length. Work that's saved or given to a small hint must have no mark beyond the
hedge. Open country passes over a field that takes more effort than its size allows, though the measure
of effort and those limits are only tested.

All that the page does and draws is only tested, in Chromium, with phones emulated and no pen. The page
tests read the marks back from the canvases, in every named field and the first of each size in open
country. They check that nothing moves at seven sizes of screen, and the report at ten. The order of the
ways and a nudge's ties are compared with slow models. The scripts in `test` drive the built site with
node, for what a page test can't do.

## The code

The rules in `site/src/rules` have no vars or views, and `site/src/draw` draws in units of one plot. In
`site/src`, the state is in `game`, `selection`, `advice`, `showing`, `sprouting` and `drag`, and the other
files are the views, their words and their input. Every canvas is a `Canvas`, from `canvas.stet`. The
layouts are in `site/layouts.css`, and the report is placed by `site/report.css`. The page tests share
the helpers in `site/src/playing`.

Saved work is found by its field's title. So if you change a map or the generator, give the field a new
title, or old marks may appear on the new puzzle. The fingerprints in `rules/farm.tests` catch that.

The page uses Stet's look, icons, dialog, tooltips, shortcuts and extra/undo. It leaves out toasts,
because a hint's explanation has to stay while it's studied, and tabs, because choosing a team redraws
the one field and doesn't change panels. It leaves out extra/zoomable and extra/gestures, because they
pan with one finger, which marks here, and because the browser's own zoom enlarges the whole page. It
leaves out widgets/floating, because a box beside the button that was pressed would cover other buttons.
