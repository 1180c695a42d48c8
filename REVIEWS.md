# Reviews

## 2027-01-08, at 7a359ab

Two small bugs were found. Both need the Fine thread and an unlucky place, and both miss a margin that README.md gives by under 2 units. No panic was seen, and no break of SPEC.md's three rules.

### What was tried

It was the built page, in Chromium, with mouse, key and touch events. Places are on the canvas of 1000 by 1120, and a cell is 8 wide.

- 664 random designs, about two thirds of them pierced, were drawn, cast and put on show: 454 after Clip all, and 210 with up to six channels put back by the keys. The lumps of bronze in the picture were counted against the caption. One differed, where a dot grazes a thread.
- In 600 generated molds, every dashed ring picked its own extra, and every channel began in wax. So only the cup was seen to hang in the air.
- A sixfold coil across the board with a pierced backing, and 2,348 loose dots. Ending a stroke, casting and clipping each took under 2 s. Dragging a sixfold coil far off the board took up to 2.2 s a move, and it was refused.
- Two tabs, storage that's blocked, full or damaged, double clicks, two fingers, three sizes of phone, a whole pour, odd titles and the saved picture.

### Bugs

1. **A backing drops out though a thread lies on it by more than a cell.**
   - Input: Blank, Fine, Once and Line, and tap (400, 594). Choose Round, and pierce from (370, 616) to (430, 616).
   - Right answer: the disc stays, with a slot in it. The slot's edge is at y = 596, so the dot's middle is on the backing, and so are 9 of its 14 units. README.md drops only a patch that no thread lies on, and leaves it open only for an overlap of under a cell.
   - What it did: the whole disc vanished, and the dot alone was cast. With the dot at (400, 593), the disc stays.
2. **Two threads that overlap by more than half a cell count as apart.**
   - Input: Blank, Fine, Once and Line. Draw from (499, 603) to (599, 703), and from (493, 597) to (393, 497).
   - Right answer: 1 feed and 1 piece. The tips overlap by 5.5 units, and README.md lets threads count as apart only if they overlap by under half a cell, which is 4.
   - What it did: it said 2 feeds and 2 pieces, and marked the lower thread as loose. After Clip all, the show had one unbroken rod, "in 2 pieces". Moved by (1, 1), the same threads get 1 feed and are 1 piece.

### For the owner to decide

These were all seen, and aren't counted as bugs.

- **A drawing can be lost for good.** Draw, touch a pattern, and reload: Undo is disabled. Undo is also emptied when another tab changes the design, and goes back only 100 steps, which README.md doesn't say. Should a pattern ask first, or Undo outlast a reload?
- **The cup can float on show.** Cast the Mudfish, Clip all, and touch (500, 74), (456, 385), (544, 385), (264, 683) and (728, 679). The cup hangs in the air above the fish, and the caption says "in 1 piece". Should its feed have to come back first?
- **A double click on the cup's feed loses the cup.** On the Mudfish, at (500, 222), the feed is clipped and put straight back, and the cup falls. The three counts are as they were.
- **One hole can take the whole backing, with no word of why.** Tap a Thick dot at (400, 636), choose Round, and tap the dot with Pierce. Only the dot is left, and Round is still chosen. Should the page say that a patch needs a thread on it?
- **The history text still has no sources,** as README.md warns. It wasn't checked here.

## 2027-01-08, a second review, at ce69d55

Two more small bugs were found, both at the clippers, and Put back undoes the harm of each. No panic was seen, and no break of SPEC.md's three rules. The code hasn't changed since the first review, so its two bugs are still open.

### What was tried

It was the built page, in Chromium, and the places are as above. The first review was mostly about the cells and the pictures, so this one was about the controls, the advice and long use.

- 25 random visits of 60 steps, with every tool, Escape, Undo, Redo and casting. What was saved always agreed with a plain model of Undo, and a reload gave the same picture.
- Touches on the cup, each pattern clipped bare by the keys, a whole visit by keyboard, held keys, Ctrl+Z in a stroke and under the dialog, a pen, two mouse buttons at once, and a title that's edited in the middle with an input method.
- Twelve windows from 320 by 568 to 3840 by 2160, less motion, forced colors, the browser's Back, and twelve frames of the pour of a pierced backing that reaches the rim.
- 151 castings with no reload, in which memory didn't grow, and scribbles of up to 2,449 moves.
- 3,000 random rings and straight lines, each alone, through the rules and not the page. All that fitted on the board got 1 feed and no vent, with or without a backing.

### Bugs

1. **A touch on the lower part of the cup clips a feed in its place.**
   - Input: on a first visit, choose Blank and tap (300, 636), which Mirror makes two dots. Cast it, Skip, and touch (500, 100). That's in the middle of the cup's width, about 20 above its tip, and in no ring. A mouse and a finger do the same.
   - Right answer: the cup falls and both feeds stay. README.md and TICKET.md give such a touch to the nearest extra that's on, and this one is on the cup itself.
   - What it did: a feed fell and the cup stayed, leaving 1 feed and 2 pieces. On the Mudfish, the same touch takes the feed as well as the cup. With the cup put back alone after Clip all, a touch on its tip at (500, 112) does nothing.
2. **The page advises leaving the feeds on when they're all on, and they don't hold the pieces.**
   - Input: cast those two dots, Skip, and touch the cup's ring at (500, 74).
   - Right answer: advice that works. Both feeds end in the cup, so it's the cup that has to stay. README.md also says, with no exception, "Leave a feed on, and it holds a loose piece in place."
   - What it did: it showed 2 feeds still on and 2 pieces, which is right, and said "To keep them together, leave their feeds on, or join them in wax." It doesn't mention the cup.

### For the owner to decide

These were all seen, and aren't counted as bugs.

- **Ctrl+Z in a Lift that has touched nothing undoes the stroke before it.** Choose Blank, tap (300, 636), and choose Lift. On the canvas, press Space and then Ctrl+Z, and both dots go. Redo brings them back. With Line, or a Pierce that has cut nothing, only the stroke in hand goes. Should Lift do the same?
- **Ctrl+Z in a stroke loses what Redo held.** Draw, Undo, begin a line and press Ctrl+Z before it ends. Redo now gives the abandoned line, and the first drawing is gone for good.
- **A long scribble drags more and more.** With Twisted and Mirror, a move took 17 ms at first and about 90 ms after 2,400 moves. With Six, it took about 130 ms after 1,500. Both were well under the wax limit, and the browser had no GPU.
- **A small phone on its side can't show the whole board.** At 800 by 360 the canvas is 466 high, and the page opens on the top of the board, with no button in view. At 844 by 390 it fits.
