# Wax Lines into Bronze

Draw an ornament in threads of wax, and cast it by the lost-wax method of the casters of Benin City. After each stroke, the page adds red **feeds** to the pieces that bronze couldn't reach, and blue **vents** to the pockets that would trap air.

1. **Draw** lines, rings and coils, on a blank board or over a pattern. They can be mirrored or repeated round the board, and Lift takes a thread off.
2. **Cast it.** The wax is packed in clay and melted out, the bronze is poured, and the mold is broken.
3. **Clip** the cup and the channels by touching them. Leave a feed on, and it holds a loose piece in place.
4. **Put it on show,** give it a title and save a picture.

On the canvas, the arrow keys move the brush or the clippers, and Space draws or clips. Shift makes the brush's steps fine. Escape drops a stroke, and Ctrl+Z undoes one. The design is kept in the browser and shared by its tabs, but a casting isn't. Draw another clears the board, unless another tab has changed the design since it was cast.

It's written in Stet, whose pages are experimental, and has only been tried in Chromium.

    stet run --watch                   # serves the page
    stet prove --thorough              # proves the rules
    stet test --thorough --scripts     # runs the tests, some of them in Chromium

## Questions for the owner

1. **Should air be allowed out by a feed?** Today it is, and a vent may end in wax or in a feed. So a plain ring has no vent, and in the pour the bronze runs *down* 8 of the mudfish's 13 vents. The alternative is a way out that uses no feed, which means more vents.
2. **Should a casting be kept?** Today a reload loses the clipping and the title, and Back to the wax loses the clipping without asking. The title stays until Draw another, even for a different design. The alternative is to save both with their design.
3. **Should Undo outlast a reload?** Today one touch on a pattern, Blank or Draw another replaces the design, and only Undo brings it back. The alternative is to ask first, or to save the last design too.
4. **Should there be a limit on wax?** Today there's none. Four board-wide coils, each repeated six times, fill the browser's storage. The page then says that it can't save, and a stroke takes about two seconds.
5. **Is the grid fine enough?** Two threads that overlap by under half a cell may count as apart, and get a short feed. A channel that passes within about a cell of something may count either way. Smaller cells would narrow both, and be slower.

## The rules

The mold is an upright grid of 125 by 140 cells. Bronze and air pass between cells that share a side. A *rising path* goes up or along a level, never down, and ends at the top of the mold. It may use a feed and the cup, so a plain ring needs no vent.

**Proved of every mold,** for any set of drawn cells (`Mold` and `Layout`):

- Every piece of wax is connected to the pouring cup, without the help of a vent. A pour takes a `Mold`, so that holds before it begins.
- A feed is added only where the bronze couldn't reach through the wax and the earlier feeds.
- A vent is added only where air has no rising path out. Plugging any one vent of the finished mold traps the air at its foot.
- Once the vents are in, the air in every hollow cell has a rising path out.
- The wax is exactly the drawn cells. The only other hollows are the cup and the routes of the listed channels, which are what the page is given to draw.
- Each listed route is unbroken and hollow, and climbs from one hollow to another or to the top. All of it between its ends is its own, and it has at least one cell to clip.
- Planning always ends, without a panic.

**Proved of every casting,** whatever is clipped and in whatever order (`Casting` and `Job`):

- The casting on the bench came from the mold of its job's threads, and the middle of each wax cell is under one of them.
- Clipping never removes a drawn cell, and never adds bronze. It always ends, without a panic.
- It removes the extras that were chosen. Any other stays if it's still joined to the ornament, and falls if it isn't.
- Each extra is wholly on or wholly off, and is listed as on just if it has bronze.
- The number of pieces is the number of separate lumps of bronze that have a drawn cell in them.

**Proved of the picture:** a channel's smooth line has one point in each cell of its route, in order.

**Where the proofs stop.** They say nothing of what's painted, or of which threads and extras the controls pass on. "Under a thread" is measured by the same geometry that finds the cells, and that geometry is only tested. So the proofs protect the cells that were found under the threads, and finding all of them is only tested.

**Checked at run time:** a thread is on the board. A saved design that isn't gives way to the example.

**Only tested,** on generated designs from the brush, which have coils, rings and repeats all over the board:

- No cell under a thread is missed, and one thread is always one piece.
- The bronze fills every hollow, and takes the lowest that it touches first.
- A channel's rods follow its line through just its own cells, and touching its ring picks it. Where rings overlap, the nearest middle wins.
- Wherever the mold joins two threads, so does the picture. A neck of wax is drawn across any gap.

**Only tested on examples:** the brush, the controls, the counts that are shown, and the pictures, including that every listed channel is painted.

The canvas draws smooth threads and channels, and not cells. In the mold, wax also fills the notches between a thread's beads or strands, which are tested to be under a cell deep.

## The code

| In site/src | |
|-|-|
| rules/ | The grid, the feeds, the vents, the flow, the clipping and the pieces. Start at mold.stet. |
| wax/ | Threads, the brush and the patterns. |
| job | A design together with its casting. |
| studio, foundry, bench | The state while drawing, pouring and clipping. |
| art/ | The shading and the animation. |
| views/ | Each screen's canvas and controls. |

It uses Stet's look, icons, dialog, shortcuts, storage and extra/undo. It leaves out extra/zoomable, since a drag on the canvas draws, and tooltips and toasts, since every button has its name on it and every result stays on the screen.
