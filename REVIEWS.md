# Reviews

## 2027-01-09, at c7de5d0

One small bug, in sharing. No wrong harvest, wrong mark or panic was found.

### What was tried

All of it was on the built page, in Chromium.

- 120 random drawn farms and routines, most with puddle tests, against a model written apart from
  the code. The ledger, the soil's total and the maps' puddles agreed at 313 harvests. So did the
  line, the answer and the marked square over 1,156 Steps.
- The puddle ticket's cases, with the time lapse timed. Puddles that touch at a corner or ring a dry
  square, fields of two squares, blocks 20 deep, and 60 lines of mostly puddle tests for 8 years.
- Odd names and years, and their links. Strokes that leave the board, keys behind a dialog, Escape
  again and again, double clicks, dragged cards, and eleven sizes of screen.
- Two tabs, full storage, damaged saves, a refused clipboard, and 1,800 random presses in two tabs.

### Bug

**1. If the browser won't copy a link, the link and its Dismiss button are off the screen.**

- Input: block the site's clipboard permission. On farm 4, press Make a farm, Done, and then Share
  this farm.
- Right answer: the whole link can be read and selected, and the message can be closed. It's shown so
  that the player can copy it by hand, and there's no other way to get it.
- What it did: "This browser wouldn’t copy the link: …" runs out of its box and past the window's
  right edge. About 30 of the farm's 800 or so characters show, and nothing scrolls. In a window 1400
  wide, Dismiss is at x = 7204, and the message stays after a click, Escape and a wait. At 390 by 844
  it lies over the deck, with Dismiss at x = 7090. Share does the same on farm 4 with the plowman's
  routine (x = 1817 and 934).
- It's small, since a triple click does select the hidden text, and a swipe closes it on a phone.

### For the owner to decide

Each of these was seen. None breaks a rule in README.md, but each could cost a player something.

1. **Undo after "Bring back my routine" loses the routine that was brought back.** On farm 7, build a
   routine, Clear it, and add Walk. Press Bring back my routine, and then Undo. The routine and the
   spare are now both Walk, and the button has gone. Only Redo has the first routine, so a reload
   loses it for good. Should Undo put the spare back too?
2. **A drawn farm's winning routine can go out of reach.** Copy farm 1, set the marks with
   `lower until.grass.ahead walk end right right until.grass.ahead walk end`, and Clear. No spare is
   kept, since it can be borrowed. Redraw with 8 years, and reload. Now there are no marks, so it
   can't be borrowed either, until the farm is redrawn to suit it. Should he lend it without marks?
3. **Two tabs that redraw the same field lose one's work, without a word.** Open Redraw in both.
   Paint row 2 of the first field in one, and press Done. Paint a square of row 4 in the other, and
   press Done. Row 2 is as it was at first. Should the second tab ask, or keep both?
4. **A reload throws away what's on the drawing board, without asking,** though Escape asks.
5. **One damaged count of ribbons loses every farm's, without a word.** Win farms 1 and 2, change
   farm 2's 3 to a 4 in `ox.ribbons`, and reload. Neither has any. Damage to a routine or a drawing
   costs only that one, and is told of.
6. **A puddle test depends on far ground,** while SPEC.md says that tests see only adjacent ground.
   Lowering a square 12 columns away changed the answer to "puddle ahead right". The ticket's puddle
   needs that, and README.md says so. Should SPEC.md?
7. **The small maps' names are still cut on a phone held sideways,** once the percentages show. At 667
   by 375, farm 6 has "Wet…", "Rus…" and "Fro…". They're also cut at 568 by 320, 932 by 430 and 1024
   by 768. The ticket named only upright phones.

## 2027-01-09, a second look, at 4a84970

One small bug, in a high-contrast theme. No wrong harvest or wrong mark was found, nor a panic that a
player could cause. The code is the same as above, so that review's bug and questions still stand.

### What was tried

All of it was on the built page, in Chromium, and away from what the first review tried.

- The build from before puddle tests (cacde27) against this one. 64 random routines on the eight
  farms gave the same trails, ledgers and ribbons. Its save and its drawn farm's link still open.
- The browser's Back and Forward, blocked storage, storage cleared in mid-game, and a tab that's
  frozen in mid-play while another changes its routine.
- Routines replaced twice running, and links that are cut, added to, or at the limit of 60 lines.
- Moving cards by keys and by taps, and Undo in mid-move. Two fingers on the board, a canceled touch,
  and turning the phone. Shortcuts with the focus on a menu, on the slider or nowhere.
- The slider over years of different lengths, a menu of 20 farms, and the deck with the spare's button
  on ten sizes of screen. Dark mode and forced colors.
- A routine of 59 lines that runs to dusk for 8 years, on a processor slowed four times. No press took
  more than a quarter of a second.

A script that presses Farm 2 and H within one JavaScript task, after farm 1's harvest, gets "index out
of range". A real click and key, sent with no pause between them, don't. So it isn't counted.

### Bug

**1. In a high-contrast theme, the chosen field's name and the chosen year can't be read.**

- Input: turn on forced colors, as a Windows contrast theme does. It was seen with Chromium's
  emulation, `forced-colors: active`. On farm 1, press Harvest.
- Right answer: "Home Piece", "Year 2" and its "45%" can be read, like their neighbors. A player
  turns that theme on in order to read.
- What it did: in the light theme, "Home Piece" is white on cream, "Year 2" is white on white, and
  "45%" is white on pale gold. With the plowman's routine, the small map's "100%" is white on cream
  too. In the dark theme, that name and figure are black on near black. On the drawing board, the
  chosen paint's name is white on pale yellow. Step marks no line of the routine.
- It's small, since the ledger and the line under the map give the same facts.

### For the owner to decide

Each of these was seen. None breaks a rule in README.md. The first three can cost a player their cards.

1. **Two links in a row lose your own routine for good.** On farm 1, add Back up and Lift plow. Open
   `/?farm=there-and-back&orders=walk+walk`, and then `/?farm=there-and-back&orders=walk+left`, with
   "Use it" each time. The first link's cards count as your own, so they take the spare's place, and
   opening a link ends Undo. "Bring back my routine" now only swaps the two links' cards. Borrow, one
   more card, Clear and a reload lose it in the same way. Should a link's untouched cards leave the
   spare alone, or the question say what will be lost?
2. **Set the marks replaces a better plowman's routine, without asking, and has no Undo.** Copy farm
   1, set the marks with `lower until.grass.ahead walk end right right until.grass.ahead walk end`,
   and Clear. Harvest `lower until.grass.ahead walk end right right walk walk walk walk`. "The rent
   is short" has Set the marks beside it, and one press drops the prize from 100% to 68%. After a
   reload, the first routine can't be borrowed or brought back. On a friend's farm, that press
   replaces their marks and wins all three ribbons. Should it ask when there are marks already?
3. **P, S and H change a card, if its menu was the last thing used.** Choose "furrow" on an Until, and
   press S to step. He doesn't move, and the card is saved as "stubble". P makes it "puddle", and H
   "hedge". That's how a browser's menu takes letters, but these are the three keys that How to play
   gives for Plow, Step and Harvest. Undo mends it, if it's noticed. Should the shortcuts win?
4. **Step doesn't bring its line into view.** At 1366 by 650, with 40 lines, the 30th Step marks a
   card 600 pixels below the bottom of the list. Should the list follow him?
5. **With storage blocked, a friend's farm can't be played at all.** Its link says "This browser
   couldn’t save the farm.", and opens farm 1. The eight farms still play, unsaved. Should a farm
   that can't be saved be kept for the visit?
