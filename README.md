# Wax Lines into Bronze

This page lets a museum visitor draw an ornament in threads of wax, and cast it by the lost-wax method of the casters of Benin City. After each stroke, it adds red **feeds** to wax that the bronze couldn't reach, and blue **vents** to pockets that would trap air.

**The history text has no sources.** A curator must read it before it's shown. Most of it is in site/src/views/about.stet, and the rest is in pour.stet and show.stet beside that.

- A **unit** of length is one pixel of the canvas, which is 1000 by 1120 before it's scaled to the screen. The round board is 880 units wide.
- A **cell** is a square, 8 units wide, in the upright grid of the mold. Bronze and air pass between cells that share a side.
- A **design** is the visitor's threads, any flat **backing** of wax under them, and the **cuts** in that. Their order counts.
- An **extra** is a part of the casting that the visitor didn't draw: the pouring cup, a feed or a vent. Feeds and vents are **channels**.
- A **piece** is a separate lump of wax or bronze that has some of the design in it.

## Running it

It's written in Stet, whose pages are experimental, and has only been tried in Chromium.

    stet run --watch                   # serves the page
    stet prove --thorough              # proves the rules
    stet test --thorough --scripts     # runs the tests, some of them in Chromium

For a first visit, run the first command and open http://127.0.0.1:8080.

| What you do | Feeds | Vents | Pieces |
|-|-|-|-|
| The page opens with the Mudfish. | 5 | 13 | 5 |
| Choose **Blank**. | 0 | 0 | 0 |
| Choose **Ring**, and tap halfway between the board's middle and its left edge. Mirror makes that two rings. | 2 | 0 | 2 |
| Choose **Cast it**, and watch the pour or **Skip** it. The extras hold the rings together. | 2 | 0 | 1 |
| Choose **Clip all**, and the rings come apart. | 0 | 0 | 2 |
| Go **Back to the wax**, and choose a **Fitted** backing. | 1 | 0 | 1 |
| Choose **Cast it**, **Skip** and **Clip all**. | 0 | 0 | 1 |

Now choose **Put it on show**, give it the title "Two rings", and choose **Save a picture**. You get my-bronze.png, which has your title and the words "Bronze, lost-wax cast, in 1 piece".

On the canvas, the arrow keys move the brush or the clippers, and Space draws, clips or puts back. Shift makes the brush's steps fine. Escape drops a stroke, and Ctrl+Z undoes one.

## The rules

### Drawing

Lines, rings and coils can be mirrored or repeated, on a blank board or over a pattern. Lift takes the threads that it touches. If it touches none, it mends each copy of a cut that it touches, even one that the backing no longer reaches.

The board counts the pieces that Clip all will leave. If there are several, each gets a dashed halo except the one with most wax. On a tie that's the highest, and then the one that reaches farthest left. Wax is measured in cells, so two like dots may not tie. The page advises joining them in wax, or else adding a backing, or mending a cut if there is one already.

Air leaves by a **rising path,** which goes up or along a level, never down, to the top of the mold. It may use a feed and the cup, so a plain ring needs no vent. A vent may end in wax or in a feed, so bronze runs down some vents in the pour.

Threads and cuts may total 200 times the board's width, counting every copy, whatever its style. Dots, holes and the backing count for nothing. A stroke that lays wax or cuts, and would leave more, is refused whole and changes nothing, even if Ctrl+Z ended it. The page says so by the board until the next stroke begins or the design changes. A saved design that's over the limit still opens whole, and can be cast or lifted from.

### Backing and piercing

A backing reaches 30 units beyond the threads' center lines, and stops at the board's rim. Round is a disc about the middle, and Fitted follows a string pulled tight round the threads. Either is fed, vented and poured with the threads, and can't be clipped. With no threads there's nothing to back, but the choice and the cuts stay. Cuts stay between Round and Fitted, and None discards them. Blank, the patterns and Draw another leave no backing, and a saved design that names none has none.

Pierce cuts a slot 40 units wide, in the backing alone. A stroke that takes no backing away changes nothing, and isn't refused. Backing under threads counts, and if one copy of a stroke takes some, every copy is kept. Whenever the backing is None, Line takes over from Pierce.

A patch of backing drops out for as long as no thread lies on it. If there are threads and all of their backing has gone, the page says "The backing has dropped out. Lay a thread on it, or mend a cut." The words lie over the cup, clear of the board, and go as soon as Lift shows the backing again.

### Drawing things close together

The mold goes by cells, so shapes that overlap a little on the screen may be apart in it. Threads that overlap by 6 units are always one piece, and a patch stays whenever a thread covers a round spot of it that's 12 across. Anything less may go either way, as may a bridge of backing under 12 wide, or a channel that passes within about a cell of something. Threads that touch but count as apart get a short feed. A sliver of backing with no cell in it drops out.

Where the mold joins a thread to another or to the side of a slot, a neck of wax is painted across any gap. A bridge that's too thin to hold is painted as broken.

### Clipping

Each extra has a ring, which shows only at the clippers. Touching the extra clips it, and its ring turns faint and dashed. A feed that's left on holds its piece to whatever the feed ends in. If that's the cup, the cup has to stay on too.

Touching a dashed ring puts back just that extra, even while it's falling, and not what fell with it. It goes back only if it would then be joined to the ornament, directly or through extras that are on. Otherwise nothing changes, and the page says "Nothing would hold it. Put its feed back first." That stays until an extra is clipped or put back, or the visitor leaves the clippers.

With several pieces, the page advises putting back their feeds, if putting back every feed would leave one piece. Otherwise it names the cup if every feed is on, and else both.

A touch inside any ring goes to the nearest ring's middle. Outside the rings, a touch on the painted cup goes to the cup while it's on, even where a channel runs into it. Any other goes to the nearest of these within 34 units: the line of a channel that's on, the edge of the cup if it's on, or the middle of a dashed ring. On a tie, the extra that's on wins. The keys go round all the rings, in the order cup, feeds, vents, and start again from the cup after Space.

### Leaving and coming back

The design is saved in the browser and shared by its tabs, and it's all that a reload keeps. Each change is one step of Undo, which goes back 100 steps, and is emptied when another tab changes the design. Draw another clears the board, unless another tab has changed the design since it was cast.

Cast it always makes a new casting, with every extra on and no title. Put back and Back to the clippers keep the title. Once a casting has reached the clippers, its tab remembers it until Cast it, Draw another or a reload. Whenever the board holds exactly its design, Back to the bronze goes straight to it, as it was left.

## What's proved

Three gaps apply to all the proofs.

- **They're about cells.** Finding the cells of the threads, the backing and the slots is only tested.
- **They don't cover the controls.** It's only tested that a touch, a key or a button asks for the right change, and that the page keeps the result.
- **They don't cover what's shown.** The pictures and the counts on the screen are only tested. All that's proved of them is that a channel's smooth line has a point in each of its cells, in order.

Planning the channels, clipping and putting one extra back always end, without a panic.

**For every mold** (`Mold` and `Layout`):

- Before the pour begins, every piece of wax is connected to the cup, without the help of a vent. A feed is added only where bronze couldn't reach through the wax and the earlier feeds.
- The air in every hollow has a rising path out. A vent is added only where it had none, so plugging any one vent traps the air at its foot.
- The wax is exactly the drawn cells, which are those of thread or backing, and the only other hollows are the extras.
- Each channel is unbroken, and climbs from one hollow to another or to the top, where it stops. It cuts through nothing but clay, and has at least one cell to clip.

**For every casting,** whatever is clipped or put back, in any order (`Casting`, `Job`, advice.stet and `foundry.bring_back`):

- It comes from the mold of its own design. Its drawn cells include all that were found for the threads, whatever was pierced, and for the backing. Any that isn't backing is under a thread.
- Clipping never removes a drawn cell, and never adds bronze. It removes the chosen extras, and any other falls just if it's no longer joined to the ornament.
- Each extra is wholly on or wholly off, and each that's on is joined to the ornament. (This leaves out a mold with no wax, which the page doesn't cast.)
- Putting one extra back restores just that one if it would be joined to the ornament, and otherwise changes nothing. It takes no bronze away, and adds none that the pour didn't make.
- The count of pieces is the number of separate lumps of bronze that have a drawn cell in them, and clipping every extra leaves the number that was worked out for the board.
- Following the advice leaves one piece. It can always be followed, since a feed is never refused, and nor is the cup once every feed is on. Its words, and that it names nothing needless, are only tested.
- A new casting has every extra on and no title. Clipping and putting back keep its title, and Put back restores every extra.
- Back to the bronze brings back the remembered casting, and only for its own design. That it was remembered just as it was left is only tested.

**For every backing** (`held_backing` and `Design`):

- None of it stays in a slot. A patch stays just if it's joined to a cell of a thread, and the part of a thread that's over a slot holds nothing.
- Choosing a backing keeps the threads, and the cuts too unless it's None, which discards them. With no backing, the threads are cast alone.

**For every stroke** (`after_stroke` and `studio.finish_stroke`):

- It's taken whole, unless it lays wax or cuts and would leave their total over the limit, give or take a millionth of a unit. Measuring that total, and first dropping a cut that takes no backing away, are only tested.
- A stroke that's refused changes neither the design nor Undo and Redo.

## What's only tested

These are tested on generated designs from the brush:

- No cell under a thread is missed, and one thread is always one piece. So is any ornament on an uncut backing, even with fine dots on the rim.
- Plain models agree on Fitted's cells and on what's left of a pierced backing. Every piece has a thread in it, and making a cut again takes nothing.
- The margins of 6 and 12 units hold for every style, at places and slants that lean toward the grid's worst. They go by a thread's full width, and a fine dot that's painted 6 deep over a strand beyond that is joined too.
- The picture joins threads wherever the mold does. The notches between beads or strands, which the mold fills with wax, are under a cell deep.
- A channel is painted through just its own cells. No vent turns aside as it comes to the top, though one may turn to join a thread or a channel.
- The bronze fills every hollow, and takes the lowest that it touches first.
- Touching a ring picks its extra, dashed or not. Outside the rings, so does any pixel of the cup, whose reach is measured from those pixels.
- Putting the extras back one at a time, and retrying any that's refused, never adds a piece, and ends with the casting as it was poured.

The other rules are tested on examples, as are the visit above, the controls, the layout and the pictures. Long shuffled visits also try Back to the bronze, the dropped backing's words and the counts at the clippers.

One rule is checked as the page runs: every thread and cut is on the board. If one in a saved design isn't, the page opens with the Mudfish.

## The code

| In site/src | What it has |
|-|-|
| rules/ | Channels, extras, pieces, clipping, advice and the pour's order, all in cells. Start at mold.stet. |
| wax/ | The design and its parts, the board, the brush, a stroke, the patterns, the limit and the finding of cells. |
| job, geometry, timeline | A design together with its casting, points and lines, and the steps of the pour. |
| studio, hand, toolbox | The saved design with its Undo, the stroke in hand, and the brush's choices. |
| foundry, bench | The moves between screens, and the work at the clippers. |
| art/ | The shading and the animation. |
| app, views/ | The page, and each screen's canvas and controls. |
| page_tests/ | The page's tests, filed by what the visitor is doing. They share visitor.tests. Other tests are beside their code. |

The page uses Stet's look, icons, dialog, shortcuts, storage and extra/undo. It leaves out extra/zoomable, since a drag on the canvas draws, and tooltips, since every button has its name on it. It has no toasts, since a refusal has to stay by the board or the casting until the next change.
