# Wax Lines into Bronze

Draw an ornament in threads of wax, and cast it by the lost-wax method of the casters of Benin City. After each stroke, the page adds red **feeds** to the pieces that bronze couldn't reach, and blue **vents** to the pockets that would trap air.

1. **Draw** lines, rings and coils, on a blank board or over a pattern. They can be mirrored or repeated round the board, and Lift takes a thread off. The page says how many pieces the ornament will be. A **backing** holds them together, and Pierce cuts openings in it.
2. **Cast it.** The wax is packed in clay and melted out, the bronze is poured, and the mold is broken.
3. **Clip** the cup and the channels by touching them. Leave a feed on, and it holds a loose piece in place. Touch a dashed ring to put one back.
4. **Put it on show,** give it a title and save a picture.

On the canvas, the arrow keys move the brush or the clippers, and Space draws, clips or puts back. Shift makes the brush's steps fine. Escape drops a stroke, and Ctrl+Z undoes one. The design is kept in the browser and shared by its tabs, but a casting isn't. Draw another clears the board, unless another tab has changed the design since it was cast.

It's written in Stet, whose pages are experimental, and has only been tried in Chromium.

    stet run --watch                   # serves the page
    stet prove --thorough              # proves the rules
    stet test --thorough --scripts     # runs the tests, some of them in Chromium

**The history text has no sources.** A curator must read it before it's shown. Most of it is in site/src/views/about.stet, and the rest is in pour.stet and show.stet beside that.

## Rules and limits

- **A design is its threads, its backing and its cuts,** and their order counts. Each change is one step of Undo. Blank, the patterns and Draw another leave no backing, and a design that was saved before there were backings has none.
- **The board counts the pieces that Clip all will leave.** If there are several, a dashed line goes round each but the one with most wax. On a tie that's the highest, and then the one that reaches farthest left. Wax is measured in cells of the mold, so two like dots may not tie. The page advises joining them in wax, or else adding a backing, or mending a cut if there already is a backing.
- **A backing reaches 30 beyond the threads' center lines,** and stops at the rim of the board, which is 880 wide. Round is a disc about the middle, and Fitted follows a string pulled tight round the threads. It's ornament, so it's fed, vented and poured, and can't be clipped. With no threads there's no sheet, but the choice and the cuts stay.
- **Pierce cuts a slot 40 wide, in the backing alone.** A patch that no thread lies on drops out, for as long as that's so. A stroke that takes no backing away changes nothing, and isn't refused. Backing that's hidden under threads counts, and if one copy of a stroke takes some, every copy is kept. Cuts stay between Round and Fitted, and None discards them. Whenever the design has no backing, Line takes over from Pierce.
- **Lift takes the threads that it touches.** If it touches none, it mends the cuts that it touches, each copy separately, even one that the backing no longer reaches.
- **An extra that's off leaves a faint dashed ring,** at the clippers alone. Touching it puts back just that extra, even while it's falling, and whatever fell with it stays off. So the cup can be put back before its feed. It then hangs where it was, counts as no piece, and falls at the next clip unless something holds it by then.
- **A touch inside a ring goes to the nearest middle,** dashed or not. Any other goes to the nearest within 34: an extra that's on, or the middle of a dashed ring. On a tie, the one that's on wins. The keys go round both kinds of ring, in the order cup, feeds, vents, and start again from the cup after Space.
- **A title and a clipping belong to one casting.** Cast it always makes a new casting, with every extra on and no title. Put back and Back to the clippers keep the title.
- **The last casting is remembered,** once it has reached the clippers. Whenever the board holds exactly the design that it was cast from, Back to the bronze goes straight to it, as it was left. Cast it, Draw another and a reload each forget it.
- **A reload keeps the design,** but not the casting or Undo.
- **A design's threads and cuts may total 200 times the board's width,** counting every copy, whatever its style. A dot or a hole has no length, and the backing counts for nothing. A stroke that lays wax or cuts, and would leave more, is refused whole, and changes nothing, even if Ctrl+Z ended it. The page says so by the board, until the next stroke begins or the design changes. A design that was saved over the limit still opens whole, and can be cast or lifted from.
- **Air may run level,** and may leave by a feed and the cup. A vent may end in wax or in a feed, so the bronze runs down some vents in the pour.
- **The grid is fine enough.** Two threads that overlap by under half a cell may count as apart, and get a short feed. A channel that passes within about a cell of something may count either way. So may a bridge of backing that's under a cell and a half wide, or a patch that a thread overlaps by under a cell. A sliver of backing with no cell in it drops out.

## What's proved and what's tested

The mold is an upright grid of 125 by 140 cells. Bronze and air pass between cells that share a side. A *rising path* goes up or along a level, never down, and ends at the top of the mold. It may use a feed and the cup, so a plain ring needs no vent.

**Proved of every mold,** for any set of drawn cells (`Mold` and `Layout`):

- Every piece of wax is connected to the pouring cup, without the help of a vent. A pour takes a `Mold`, so that holds before it begins.
- A feed is added only where the bronze couldn't reach through the wax and the earlier feeds.
- A vent is added only where air has no rising path out. Plugging any one vent of the finished mold traps the air at its foot.
- Once the vents are in, the air in every hollow cell has a rising path out.
- The wax is exactly the drawn cells. The only other hollows are the cup and the routes of the listed channels, which are what the page is given to draw.
- Each listed route is unbroken and hollow, and climbs from one hollow to another or to the top. All of it between its ends is its own, and it has at least one cell to clip. It never goes on along the top.
- Planning always ends, without a panic.

**Proved of every casting,** whatever is clipped or put back, and in whatever order (`Casting` and `Job`):

- The casting on the bench came from the mold of its job's design. Its drawn cells are all those that were found under the threads, whatever has been cut, and all that's left of the backing. The middle of any that isn't backing is under a thread.
- Clipping never removes a drawn cell, whether thread or backing, and never adds bronze. It always ends, without a panic.
- It removes the extras that were chosen. Any other stays if it's still joined to the ornament, and falls if it isn't.
- Putting one extra back turns just that one on, never takes bronze away, and adds none that the pour didn't make. It always ends, without a panic.
- Each extra is wholly on or wholly off, and is listed as on just if it has bronze.
- The number of pieces is the number of separate lumps of bronze that have a drawn cell in them. Once every extra is clipped, that's the number that was worked out for the board (`clip_all_leaves_the_count`).
- A new casting has every extra on and no title. Clipping and putting back keep its title, and Put back restores every extra.
- A remembered casting comes back unchanged, and only when it's asked for by its own design (`bench.unshelve`).

**Proved of every backing** (`held_backing` and `Design`), given the cells of its sheet and of its slots: none of it stays in a slot, and the rest stays just if it's joined, without crossing a slot, to a thread that's outside the slots. Finding those cells is only tested. Choosing a backing keeps the threads, Round and Fitted keep the cuts, and None discards them. A design with no backing is cast as its threads alone.

**Proved of every stroke** (`after_stroke` and `studio.refuse_stroke`): it's taken whole, unless it lays wax or cuts, and would leave their total over the limit. Refusing it changes neither the design nor Undo and Redo. The limit allows a millionth of a unit for rounding, on a board that's 880 wide. Measuring the threads and cuts is only tested, as is that every way of ending a stroke asks the limit. A cut that takes no backing away is dropped before that, and telling which do is only tested.

**Proved of the picture:** a channel's smooth line has one point in each cell of its route, in order.

**Where the proofs stop.** They say nothing of what's painted, or of which threads, cuts and extras the controls pass on. "Under a thread" is measured by the same geometry that finds the cells, and that geometry is only tested. So the proofs protect the cells that were found under the threads, and finding all of them is only tested.

**Checked at run time:** a thread is on the board. A saved design that isn't gives way to the example.

**Only tested,** on generated designs from the brush, which have coils, rings and repeats all over the board:

- No cell under a thread is missed, and one thread is always one piece.
- With an uncut backing, any ornament is one piece, even with fine dots on the rim. Fitted has the cells that a plain model gives it.
- A plain model agrees on what's left of a pierced backing, and every piece has a thread in it. Making a cut again takes nothing.
- The bronze fills every hollow, and takes the lowest that it touches first.
- A channel's rods follow its line through just its own cells, and touching its ring picks it, dashed or not. Where rings overlap, the nearest middle wins.
- Putting the extras back one at a time never adds a piece, and ends with the casting as it was poured.
- No vent turns aside as it comes to the top. One that ends in the side of a thread or a channel does turn to join it.
- Wherever the mold joins two threads, so does the picture. A neck of wax is drawn across any gap.

**Only tested on examples:** when a casting is remembered, offered and forgotten (also over a long shuffled visit), the refusals' messages, which pieces are marked, Round's size, mending, the layout, the brush, the controls, the reach of a dashed ring and its ties, the counts that are shown (also over a shuffled run of touches), and the pictures. Those tests include that every listed channel is painted, that a backing and its slots show at every step, and that the casting on show has just the extras that were left on, and no rings.

The canvas draws smooth threads and channels, and not cells. In the mold, wax also fills the notches between a thread's beads or strands, which are tested to be under a cell deep. A backing is painted from its outline and its slots too. Where the mold joins a thread to the side of its slot, a neck is painted, and where a bridge is too thin to join two pieces, it's painted as broken.

## The code

| In site/src | |
|-|-|
| rules/ | The grid, the feeds, the vents, the flow, the clipping, the pieces and the patches that stay. Start at mold.stet. |
| wax/ | The design with its threads, backing and cuts, the brush, the patterns and the limit. |
| job | A design together with its casting. |
| studio, foundry, bench | The state while drawing, pouring and clipping. |
| art/ | The shading and the animation. |
| views/ | Each screen's canvas and controls. |

It uses Stet's look, icons, dialog, shortcuts, storage and extra/undo. It leaves out extra/zoomable, since a drag on the canvas draws, and tooltips and toasts, since every button has its name on it and every result stays on the screen. The refusal of a stroke has to stay by the board until the next one, and a toast is in the window's corner.
