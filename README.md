# Turning at the Hedge

A shading puzzle on a canvas. Two ox teams have plowed an irregular field, one east–west and one
north–south, doubling back at the hedges. Each winding furrow has a list of its sown runs, but nobody
saw which end the oxen started from. Work out which plots were sown, and the field sprouts.

There are twelve named fields, and open country, which makes more in three sizes.

## Playing

Run `stet run --watch`, and open the address that it prints. Stet's pages are experimental, and this
one has only been tried in Chromium.

- Click or drag to sow, in the field or in the strip below it. The right button or Shift crosses off.
- Choose a sign to straighten its furrow in the strip, where its list is drawn to scale from each end.
- "Starts at A" and "Starts at B" stand an ox at that end, as your own reminder.
- "Hint" fills in what one furrow decides, and says how many placements are left from each end.
- "How to play" lists the keys. Your work is kept in the browser.

## Where the brief was silent

- A blank plot counts as bare, so a field is solved without crossing anything off.
- A hint ignores the start that you've noted. Only marks can rule out a direction.
- While any mark is wrong, a hint marks nothing. It names the furrow, and offers to rub out the wrong
  marks. That's the only use that a hint makes of the answer.
- A team turns only where the hedge runs along both passes, and at most twice in a furrow. No furrow
  is more than twice as long as its field is wide, so a few don't turn at all.
- A field that has sprouted takes no more marks until you undo or start over.

## The rules, and how they're checked

The rules are in `site/src/rules`, which has no vars or views. These are proved for every input:

- **A field counts as solved just when every furrow's sown runs match its list exactly,** from one end
  or the other, with a gap between runs (`runs`, `puzzle`).
- **A hint marks a plot only if it's blank and all of a furrow's placements agree on it,** from both
  ends (`hints`). The search finds every placement and nothing else (`placements`).
- **A hint never gives a wrong mark,** and never blames a furrow whose marks are all right (`hints`).
- **Every puzzle has exactly one solution** (`puzzle`). A field that would need a guess is refused.
- A furrow counts as matched just when its runs match its list, and as impossible only if no
  placement is left (`furrows`).
- A stroke changes no plot but those that it was given (`stroke`).

These are only tested:

- Each team plows every plot once, in unbroken furrows that turn only at a hedge.
- None of the twelve fields is refused, and the generator finds a field. It's tried on 25 seeds of
  each size.
- There's always a next hint, so that hints alone finish those fields.
- All that the page does and draws: dragging and interrupted touches, keys, undo, saving, two tabs,
  the signs, the strip, a hint's words and counts, and the sprouting. The page tests read the marks
  back from the canvases' pixels.

## The code

`site/src/draw` draws, in units of one plot. `game`, `selection`, `advice` and `sprouting` hold the
state, and the other files in `site/src` are the views, their words and their keys.

Saved work is found by its field's title. So if you change a map or the generator, give the field a new
title, or old marks may appear on the new puzzle.

The page uses Stet's look, icons, dialog, tooltips, shortcuts and extra/undo. It leaves out toasts,
because a hint's explanation has to stay while it's studied, and tabs, because choosing a team redraws
the one field and doesn't change panels.
