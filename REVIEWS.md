# Reviews

## 2027-01-09, at c7de5d0

One small bug, in sharing. No wrong harvest, wrong mark or panic was found.

### What was tried

All of it was on the built page, in Chromium.

- 120 random drawn farms and routines, most with puddle tests, against a model written apart from
  the code. The ledger, the soil's total and the maps' puddles agreed at 313 harvests. So did the
  line, the answer and the marked square over 1,156 Steps.
- The puddle ticket's cases, with the time lapse timed. Puddles that touch at a corner or ring a dry
  square, fields of two squares, blocks 20 deep, and 60 lines of mostly puddle tests for 8 years.
- Odd names and years, and their links. Strokes that leave the board, keys behind a dialog, Escape
  again and again, double clicks, dragged cards, and eleven sizes of screen.
- Two tabs, full storage, damaged saves, a refused clipboard, and 1,800 random presses in two tabs.

### Bug

**1. If the browser won't copy a link, the link and its Dismiss button are off the screen.**

- Input: block the site's clipboard permission. On farm 4, press Make a farm, Done, and then Share
  this farm.
- Right answer: the whole link can be read and selected, and the message can be closed. It's shown so
  that the player can copy it by hand, and there's no other way to get it.
- What it did: "This browser wouldn’t copy the link: …" runs out of its box and past the window's
  right edge. About 30 of the farm's 800 or so characters show, and nothing scrolls. In a window 1400
  wide, Dismiss is at x = 7204, and the message stays after a click, Escape and a wait. At 390 by 844
  it lies over the deck, with Dismiss at x = 7090. Share does the same on farm 4 with the plowman's
  routine (x = 1817 and 934).
- It's small, since a triple click does select the hidden text, and a swipe closes it on a phone.

### For the owner to decide

Each of these was seen. None breaks a rule in README.md, but each could cost a player something.

1. **Undo after "Bring back my routine" loses the routine that was brought back.** On farm 7, build a
   routine, Clear it, and add Walk. Press Bring back my routine, and then Undo. The routine and the
   spare are now both Walk, and the button has gone. Only Redo has the first routine, so a reload
   loses it for good. Should Undo put the spare back too?
2. **A drawn farm's winning routine can go out of reach.** Copy farm 1, set the marks with
   `lower until.grass.ahead walk end right right until.grass.ahead walk end`, and Clear. No spare is
   kept, since it can be borrowed. Redraw with 8 years, and reload. Now there are no marks, so it
   can't be borrowed either, until the farm is redrawn to suit it. Should he lend it without marks?
3. **Two tabs that redraw the same field lose one's work, without a word.** Open Redraw in both.
   Paint row 2 of the first field in one, and press Done. Paint a square of row 4 in the other, and
   press Done. Row 2 is as it was at first. Should the second tab ask, or keep both?
4. **A reload throws away what's on the drawing board, without asking,** though Escape asks.
5. **One damaged count of ribbons loses every farm's, without a word.** Win farms 1 and 2, change
   farm 2's 3 to a 4 in `ox.ribbons`, and reload. Neither has any. Damage to a routine or a drawing
   costs only that one, and is told of.
6. **A puddle test depends on far ground,** while SPEC.md says that tests see only adjacent ground.
   Lowering a square 12 columns away changed the answer to "puddle ahead right". The ticket's puddle
   needs that, and README.md says so. Should SPEC.md?
7. **The small maps' names are still cut on a phone held sideways,** once the percentages show. At 667
   by 375, farm 6 has "Wet…", "Rus…" and "Fro…". They're also cut at 568 by 320, 932 by 430 and 1024
   by 768. The ticket named only upright phones.
