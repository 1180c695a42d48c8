# Wax Lines into Bronze

Draw an ornament in threads of wax, and cast it by the lost-wax method of the casters of Benin City. After each stroke, the page adds red **feeds** to the pieces that bronze couldn't reach, and blue **vents** to the pockets that would trap air.

1. **Draw** lines, rings and coils, on a blank board or over a pattern. They can be mirrored or repeated round the board, and Lift takes a thread off. The page says how many pieces the ornament will be. A **backing** holds them together, and Pierce cuts openings in it.
2. **Cast it.** The wax is packed in clay and melted out, the bronze is poured, and the mold is broken.
3. **Clip** the cup and the channels by touching them. A feed that's left on holds a loose piece to whatever the feed ends in. If that's the cup, the cup has to stay on too. Touch a dashed ring to put one back.
4. **Put it on show,** give it a title and save a picture.

On the canvas, the arrow keys move the brush or the clippers, and Space draws, clips or puts back. Shift makes the brush's steps fine. Escape drops a stroke, and Ctrl+Z undoes one. The design is kept in the browser and shared by its tabs, but a casting isn't. Draw another clears the board, unless another tab has changed the design since it was cast.

It's written in Stet, whose pages are experimental, and has only been tried in Chromium.

    stet run --watch                   # serves the page
    stet prove --thorough              # proves the rules
    stet test --thorough --scripts     # runs the tests, some of them in Chromium

**The history text has no sources.** A curator must read it before it's shown. Most of it is in site/src/views/about.stet, and the rest is in pour.stet and show.stet beside that.

## Rules and limits

- **A design is its threads, its backing and its cuts,** and their order counts. Each change is one step of Undo. Blank, the patterns and Draw another leave no backing, and a design that was saved before there were backings has none.
- **The board counts the pieces that Clip all will leave.** If there are several, a dashed line goes round each but the one with most wax. On a tie that's the highest, and then the one that reaches farthest left. Wax is measured in cells of the mold, so two like dots may not tie. The page advises joining them in wax, or else adding a backing, or mending a cut if there already is a backing.
- **A backing reaches 30 beyond the threads' center lines,** and stops at the rim of the board, which is 880 wide. Round is a disc about the middle, and Fitted follows a string pulled tight round the threads. It's ornament, so it's fed, vented and poured, and can't be clipped. With no threads there's no sheet, but the choice and the cuts stay.
- **Pierce cuts a slot 40 wide, in the backing alone.** A patch that no thread lies on drops out, for as long as that's so. A stroke that takes no backing away changes nothing, and isn't refused. Backing that's hidden under threads counts, and if one copy of a stroke takes some, every copy is kept. Cuts stay between Round and Fitted, and None discards them. Whenever the design has no backing, Line takes over from Pierce.
- **While a design has threads and a backing, but none of the backing is left,** the page says "The backing has dropped out. Lay a thread on it, or mend a cut." The words lie over the cup, clear of the board. They go as soon as Lift shows the backing again.
- **Lift takes the threads that it touches.** If it touches none, it mends the cuts that it touches, each copy separately, even one that the backing no longer reaches.
- **An extra that's off leaves a faint dashed ring,** at the clippers alone. Touching it puts back just that extra, even while it's falling, and whatever fell with it stays off.
- **An extra goes back on only if it would then be joined to the ornament,** directly or through extras that are on. Otherwise nothing changes, and the page says "Nothing would hold it. Put its feed back first." That stays until an extra is clipped or put back, or the visitor leaves the clippers.
- **With several pieces, the clippers advise what to put back.** That's their feeds, if putting back every feed would leave one piece. Otherwise it's the cup, if every feed is on, and else both.
- **A touch inside a ring goes to the nearest middle,** dashed or not. Outside the rings, a touch on the cup as it's painted goes to the cup while it's on, even where a channel runs into it. Any other goes to the nearest within 34: the line of a channel that's on, the edge of the cup if that's on, or the middle of a dashed ring. On a tie, the one that's on wins. The keys go round both kinds of ring, in the order cup, feeds, vents, and start again from the cup after Space.
- **A title and a clipping belong to one casting.** Cast it always makes a new casting, with every extra on and no title. Put back and Back to the clippers keep the title.
- **The last casting is remembered,** once it has reached the clippers. Whenever the board holds exactly the design that it was cast from, Back to the bronze goes straight to it, as it was left. Cast it, Draw another and a reload each forget it.
- **Undo goes back 100 steps.** It's emptied when another tab changes the design.
- **A reload keeps the design,** but not the casting or Undo.
- **A design's threads and cuts may total 200 times the board's width,** counting every copy, whatever its style. A dot or a hole has no length, and the backing counts for nothing. A stroke that lays wax or cuts, and would leave more, is refused whole, and changes nothing, even if Ctrl+Z ended it. The page says so by the board, until the next stroke begins or the design changes. A design that was saved over the limit still opens whole, and can be cast or lifted from.
- **Air may run level,** and may leave by a feed and the cup. A vent may end in wax or in a feed, so the bronze runs down some vents in the pour.
- **The grid is fine enough.** A channel that passes within about a cell of something may count either way. So may a bridge of backing that's under a cell and a half wide. A sliver of backing with no cell in it drops out.
- **Threads that overlap by 6 or more are always one piece.** With less they may count as apart, and get a short feed.
- **A patch of backing stays whenever a thread covers a round spot of it that's 12 across.** Anything less may go either way.

## What's proved and what's tested

The mold is an upright grid of 125 by 140 cells, each 8 wide. Bronze and air pass between cells that share a side. A *drawn cell* is one of thread or backing, and an *extra* is the cup, a feed or a vent. A *rising path* goes up or along a level, never down, and ends at the top of the mold. It may use a feed and the cup, so a plain ring needs no vent.

**Where the proofs stop.** Three gaps apply to all the rules below:

- **They're about cells.** Finding the cells of the threads, the backing and the slots is only tested. Shapes that overlap a little on the screen may be apart in the mold.
- **They don't cover the controls.** It's only tested that a touch, a key or a button asks for the right change, and that the page keeps the result.
- **They don't cover what's shown.** The pictures and the counts on the screen are only tested. All that's proved of them is that a channel's smooth line has a point in each of its cells, in order.

**Proved of every mold** (`Mold` and `Layout`):

- Before the pour begins, every piece of wax is connected to the pouring cup, without the help of a vent.
- A feed is added only where the bronze couldn't reach through the wax and the earlier feeds.
- A vent is added only where air has no rising path out. Plugging any one vent traps the air at its foot.
- Once the vents are in, the air in every hollow has a rising path out.
- The wax is exactly the drawn cells. The only other hollows are the cup, the feeds and the vents.
- Each channel is unbroken, and climbs from one hollow to another or to the top, where it stops. It cuts through nothing but clay, and has at least one cell to clip.
- Planning the channels always ends, without a panic.

**Proved of every casting,** whatever is clipped or put back, and in whatever order (`Casting`, `Job` and `bench.unshelve`):

- A casting comes from the mold of its own design. Its drawn cells include all that were found for the threads, whatever was pierced, and all that were found for the backing. Any that isn't backing is under a thread.
- Clipping never removes a drawn cell, and never adds bronze.
- Clipping removes the extras that were chosen. Any other stays if it's still joined to the ornament, and falls if it isn't.
- Every extra that's on is joined to the ornament. (A mold with no wax is left out, and the page doesn't cast one.)
- Putting one extra back restores just that one if it would then be joined to the ornament, and otherwise changes nothing. It takes no bronze away, and adds none that the pour didn't make.
- Following the advice at the clippers leaves one piece. It can always be followed, since a feed is never refused, and nor is the cup once every feed is on (advice.stet). That it names nothing needless, and its words, are only tested.
- Clipping and putting one back always end, without a panic.
- Each extra is wholly on or wholly off.
- The number of pieces is the number of separate lumps of bronze that have a drawn cell in them. Clipping every extra leaves the number that was worked out for the board (`clip_all_leaves_the_count`).
- A new casting has every extra on and no title. Clipping and putting back keep its title, and Put back restores every extra.
- Back to the bronze brings back the casting that was remembered, and only for its own design. That it was remembered just as it was left is only tested.

**Proved of every backing** (`held_backing` and `Design`):

- None of it stays in a slot.
- A patch stays if it's joined to a cell of a thread, and drops out if it isn't. The part of a thread that's over a slot holds nothing.
- Choosing a backing keeps the threads. Round and Fitted keep the cuts, and None discards them.
- A design with no backing is cast as its threads alone.

**Proved of every stroke** (`after_stroke` and `studio.refuse_stroke`):

- It's taken whole, unless it lays wax or cuts and would leave their total over the limit, give or take a millionth of a unit. Measuring that total is only tested. So is dropping a cut that takes no backing away, which happens first.
- Refusing a stroke changes neither the design nor Undo and Redo.

**Checked at run time:** every thread and cut is on the board. If one in a saved design isn't, the page opens with the Mudfish.

**Only tested,** on generated designs from the brush, which have coils, rings and repeats all over the board:

- No cell under a thread is missed, and one thread is always one piece.
- With an uncut backing, any ornament is one piece, even with fine dots on the rim. Fitted has the cells that a plain model gives it.
- A plain model agrees on what's left of a pierced backing, and every piece has a thread in it. Making a cut again takes nothing.
- Threads that overlap by 6 are one piece, and a spot 12 across holds a patch. Both are tried with every style of thread, at generated places and slants that lean toward the grid's worst.
- Those two go by a thread's full width. A fine dot that's painted 6 deep over a strand that sticks out of that is joined to it too.
- The bronze fills every hollow, and takes the lowest that it touches first.
- A channel's rods follow its line through just its own cells, and touching its ring picks it, dashed or not. Where rings overlap, the nearest middle wins.
- Outside the rings, a touch on any pixel of the cup picks the cup, and its reach is measured from those pixels.
- Putting the extras back one at a time, and trying again any that's refused, never adds a piece, and ends with the casting as it was poured.
- No vent turns aside as it comes to the top. One that ends in the side of a thread or a channel does turn to join it.
- Wherever the mold joins two threads, so does the picture. A neck of wax is drawn across any gap.

**Only tested on examples:** how and when a casting is remembered, offered and forgotten (also over a long shuffled visit), the refusals' messages, the words on a backing that has dropped out (also over a shuffled visit), which pieces are marked, Round's size, mending, the layout, the brush, the controls, the reach of a dashed ring and its ties, the counts that are shown (also over a shuffled run of touches), and the pictures. Those tests include that every listed channel is painted, that a backing and its slots show at every step, and that the casting on show has just the extras that were left on, and no rings.

The canvas draws smooth threads and channels, and not cells. In the mold, wax also fills the notches between a thread's beads or strands, which are tested to be under a cell deep. A backing is painted from its outline and its slots too. Where the mold joins a thread to the side of its slot, a neck is painted, and where a bridge is too thin to join two pieces, it's painted as broken.

## The code

| In site/src | |
|-|-|
| rules/ | The grid, the feeds, the vents, the flow, the clipping and its advice, the pieces and the patches that stay. Start at mold.stet. |
| wax/ | The design with its threads, backing and cuts, the brush, the patterns and the limit. |
| job | A design together with its casting. |
| studio, foundry, bench | The state while drawing, pouring and clipping. |
| art/ | The shading and the animation. |
| views/ | Each screen's canvas and controls. |

It uses Stet's look, icons, dialog, shortcuts, storage and extra/undo. It leaves out extra/zoomable, since a drag on the canvas draws, and tooltips and toasts, since every button has its name on it and every result stays on the screen. A refusal has to stay by the board or the casting until the next change, and a toast is in the window's corner.
