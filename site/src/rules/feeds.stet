// Joins every piece of wax to the pouring cup.
import ./flood { Marks, are_fed, flood, has_no_vents, is_sealed, no_marks }
import ./grid { Cell, cell_count, columns, row_of }
import ./layout { Channel, Layout, end_of_run, has_whole_cup, is_in_cup }
import ./extra_lemmas { cup_is_marked_whole }
import ./feed_lemmas {
  fed_along_route, fed_along_row, fed_by_neighbor, marked_along_route, spout_is_fed, stays_fed,
  unmarked_is_unfed,
}
import ./passages { Cells, first_wax_row, is_fed, adds_only_channels, spout }
import ./route { climb }

spec fn is_fed_before(cells: Cells, end: Int) -> Bool {
  every cell: Cell {
    if cell < end and cells[cell] != :clay { is_fed(cells, cell) }
  }
}

spec fn has_only_wax_from(cells: Cells, row: Int) -> Bool {
  every cell: Cell {
    if row_of(cell) >= row { cells[cell] is :clay | :wax }
  }
}

pub spec fn is_unvented(layout: Layout) -> Bool {
  has_no_vents(layout.cells) and every channel in layout.channels { channel.kind == :feed }
}

// The marks are on all that the bronze can reach, and nothing else.
spec fn is_reach(cells: Cells, marks: Marks) -> Bool {
  marks[spout] and is_sealed(cells, marks) and are_fed(cells, marks)
}

// This works down from the top. So the first cell that the bronze can't reach is the top of its
// piece, and a feed that climbs from there can stop at whatever it meets, which is already fed.
pub fn add_feeds(edit layout: Layout) {
  proved require is_unvented(layout) and layout.cells[spout] == :cup
  proved require layout.channels.is_empty()
    and has_whole_cup(layout.cells)
    and every cell in 0..first_wax_row * columns { layout.cells[cell] is :clay | :cup }

  claim is_unvented(layout) and adds_only_channels(old layout.cells, layout.cells)
  claim is_fed_before(layout.cells, cell_count)

  var reached: Marks = no_marks()

  // The bronze starts at the spout.
  proof spout_is_fed(layout.cells)
  flood(layout.cells, edit reached, spout)

  // The cup never needs a feed, so each feed starts below the spout and can climb to it.
  prove every cell: Cell {
    if is_in_cup(cell) { reached[cell] }
  } by {
    cup_is_marked_whole(layout.cells, reached, cell)
  }

  for cell in 0..cell_count {
    invariant is_fed_before(layout.cells, max(cell, first_wax_row * columns))
    invariant is_reach(layout.cells, reached)
    invariant has_only_wax_from(layout.cells, max(cell / columns, first_wax_row))

    if reached[cell] or layout.cells[cell] == :clay { continue }
    proof unmarked_is_unfed(layout.cells, reached, cell)
    feed_piece(edit layout, edit reached, cell)
  }
}

// Adds a feed to the middle of the run that starts at `top`, and marks what that lets the bronze
// reach.
fn feed_piece(edit layout: Layout, edit reached: Marks, top: Cell) {
  proved require is_unvented(layout) and layout.cells[spout] == :cup
  proved require layout.cells[top] != :clay and is_fed_before(layout.cells, top)
  proved require is_reach(layout.cells, reached)
    and not reached[top]
    and row_of(top) >= first_wax_row
  proved require has_only_wax_from(layout.cells, row_of(top))
  claim has_only_wax_from(layout.cells, row_of(top))
  claim is_unvented(layout) and adds_only_channels(old layout.cells, layout.cells)
  claim is_fed_before(layout.cells, top + 1) and is_reach(layout.cells, reached)
  claim every cell: Cell {
    if is_fed(old layout.cells, cell) { is_fed(layout.cells, cell) }
  }

  foot: Cell = (top + end_of_run(layout.cells, top)) / 2

  // The foot isn't fed, so there's clay over it for the feed to start in.
  proof {
    unmarked_is_unfed(layout.cells, reached, top)
    if is_fed(layout.cells, foot) { fed_along_row(layout.cells, top, foot) }
    if row_of(foot) > 0 and layout.cells[foot - columns] != :clay {
      fed_by_neighbor(layout.cells, foot, foot - columns)
    }
  }

  feed = Channel { kind: :feed, route: climb(layout.cells, foot, spout) }
  layout.dig(feed)

  proof stays_fed(old layout.cells, layout.cells)
  proof fed_along_route(layout.cells, feed.route, 0)
  proof fed_along_row(layout.cells, top, foot)

  flood(layout.cells, edit reached, foot)

  // The flood climbs the whole feed, since there's no earlier mark on it until its end.
  prove every i in 0..feed.route.size - 1 { not (old reached)[feed.route[i]] }
  proof marked_along_route(layout.cells, reached, feed.route)
}
