# Wax Lines into Bronze

Draw an ornament in threads of wax, and cast it by the lost-wax method of the casters of Benin City. After each stroke, the page adds red **feeds** to the pieces that bronze couldn't reach, and blue **vents** to the pockets that would trap air.

1. **Draw** lines, rings and coils, on a blank board or over a pattern. They can be mirrored or repeated round the board, and Lift takes a thread off.
2. **Cast it.** The wax is packed in clay and melted out, the bronze is poured, and the mold is broken.
3. **Clip** the cup and the channels by touching them. Leave a feed on, and it holds a loose piece in place.
4. **Put it on show,** give it a title and save a picture.

On the canvas, the arrow keys move the brush or the clippers, and Space draws or clips. Escape drops a stroke, and Ctrl+Z undoes one. The design is kept in the browser, but a casting isn't.

It's written in Stet, whose pages are experimental, and has only been tried in Chromium.

    stet run --watch                   # serves the page
    stet prove --thorough              # proves the rules
    stet test --thorough --scripts     # runs the tests, some of them in Chromium

## The rules

The mold is an upright grid of 125 by 140 cells. Bronze and air pass between cells that share a side. A *rising path* goes up or along a level, never down, and ends at the top of the mold. It may use a feed and the cup, so a plain ring needs no vent.

**Proved,** for any set of drawn cells, of every `Mold` and `Casting` in site/src/rules:

- Every piece of wax is connected to the pouring cup, without the help of a vent. A pour takes a `Mold`, so that holds before it begins.
- A vent is added only where air has no rising path out, through the wax, all the feeds and the vents that were added before it.
- Once the vents are in, the air in every hollow cell has a rising path out.
- No channel takes the place of a drawn cell, and clipping never removes one. Clipping does remove the cup or the channel that was chosen.

**Only tested:**

- Planning a mold ends without a panic, and adds a feed only to a piece that needs one.
- Which cells a thread covers, and that one thread is always one piece.
- The bronze fills every hollow, and takes the lowest that it touches first.
- Clipping every channel leaves nothing but what was drawn, and an extra that's still held stays on.
- The counts, the controls and the pictures. The canvas draws smooth threads and channels, and not cells, so a gap or a touch that's narrower than a cell may count either way.

## The code

| In site/src | |
|-|-|
| rules/ | The grid, the feeds, the vents, the flow and the clipping. Start at mold.stet. |
| wax/ | Threads, the brush and the patterns. |
| studio, foundry, bench | The state while drawing, pouring and clipping. |
| art/ | The shading and the animation. |
| views/ | Each screen's canvas and controls. |

It uses Stet's look, icons, dialog, shortcuts, storage and extra/undo. It leaves out extra/zoomable, since a drag on the canvas draws, and tooltips and toasts, since every button has its name on it and every result stays on the screen.
