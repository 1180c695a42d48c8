// Joins every piece of wax to the pouring cup.
import ./flood { Marks, are_fed, flood, has_no_vents, no_marks }
import ./grid { Cell, cell_count, row_of }
import ./layout { Channel, Layout, end_of_run }
import ./feed_lemmas { fed_along_route, fed_along_row, spout_is_fed, stays_fed }
import ./passages { Cells, is_fed, adds_only_channels, spout }
import ./route { climb }

spec fn is_fed_before(cells: Cells, end: Int) -> Bool {
  every cell: Cell {
    if cell < end and cells[cell] != :clay { is_fed(cells, cell) }
  }
}

pub spec fn is_unvented(layout: Layout) -> Bool {
  has_no_vents(layout.cells) and every channel in layout.channels { channel.kind == :feed }
}

// This works down from the top. So the first cell that the bronze can't reach is the top of its
// piece, and a feed that climbs from there can stop at whatever it meets, which is already fed.
pub fn add_feeds(edit layout: Layout) {
  proved require is_unvented(layout) and layout.cells[spout] == :cup
  claim is_unvented(layout) and adds_only_channels(old layout.cells, layout.cells)
  claim is_fed_before(layout.cells, cell_count)

  var reached: Marks = no_marks()
  proof spout_is_fed(layout.cells)
  flood(layout.cells, edit reached, spout)
  for cell in 0..cell_count {
    invariant is_unvented(layout) and adds_only_channels(old layout.cells, layout.cells)
    invariant is_fed_before(layout.cells, cell) and are_fed(layout.cells, reached)

    if reached[cell] or layout.cells[cell] == :clay { continue }
    feed_piece(edit layout, cell)
    flood(layout.cells, edit reached, cell)
  }
}

// Adds a feed to the middle of the run that starts at `top`.
fn feed_piece(edit layout: Layout, top: Cell) {
  proved require is_unvented(layout) and layout.cells[spout] == :cup
  proved require layout.cells[top] != :clay and is_fed_before(layout.cells, top)
  claim is_unvented(layout) and adds_only_channels(old layout.cells, layout.cells)
  claim is_fed_before(layout.cells, top + 1)
  claim every cell: Cell {
    if is_fed(old layout.cells, cell) { is_fed(layout.cells, cell) }
  }

  foot: Cell = (top + end_of_run(layout.cells, top)) / 2
  feed = Channel { kind: :feed, route: climb(layout.cells, foot, spout) }
  layout.dig(feed)

  proof stays_fed(old layout.cells, layout.cells)
  proof fed_along_route(layout.cells, feed.route, 0)
  proof fed_along_row(layout.cells, top, foot)
}
