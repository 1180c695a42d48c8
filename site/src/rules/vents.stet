// Gives every pocket of trapped air a way out.
import ./grid { Cell, Column, cell_at, cell_count, column_of, columns, row_of }
import ./layout { Channel, Layout, end_of_run }
import ./passages {
  Cells, can_breathe, is_pocket, is_whole_run, adds_only_channels, plugged, starts_run,
}
import ./route { climb, is_steep }
import ./vent_lemmas {
  becomes_sole_vent, breathes_by_ways_up, has_no_pocket_from, is_sole_vent, sole_vent_is_needed,
  stays_sole_vent,
}

// Vents head for a few places on either side of the cup, so that neighbors merge on their way up.
const outlets: List<Column> = [10, 22, 34, 46, 78, 90, 102, 114]

// Each vent starts in a hollow that has no rising path out without it, whatever the others do.
pub spec fn has_no_spare_vent(layout: Layout) -> Bool {
  every number, channel in layout.channels {
    if channel.kind == :vent { is_trapped(plugged(layout.cells, number), channel.route[0]) }
  }
}

spec fn is_trapped(cells: Cells, cell: Cell) -> Bool {
  cells[cell] != :clay and not can_breathe(cells, cell)
}

pub spec fn traps_no_air(cells: Cells) -> Bool {
  every cell: Cell { not is_trapped(cells, cell) }
}

// Each vent has its foot at `start` or after it, and is the only way up from there.
spec fn are_sole_vents(layout: Layout, start: Int) -> Bool {
  every number, channel in layout.channels {
    if channel.kind == :vent {
      channel.route[0] >= start and is_sole_vent(layout.cells, number, channel.route[0])
    }
  }
}

// This works up from the bottom, a run at a time. A vent changes only the rows above its foot, so
// a run and its roof are final by its turn, and no later vent can give it a second way out.
pub fn add_vents(edit layout: Layout) {
  proved require every channel in layout.channels { channel.kind == :feed }
  claim has_no_spare_vent(layout)
  claim traps_no_air(layout.cells) and adds_only_channels(old layout.cells, layout.cells)

  for first in reverse 0..cell_count {
    // Each run so far has a way up, and a vent only if that's its one way.
    invariant has_no_pocket_from(layout.cells, first) and are_sole_vents(layout, first)

    if not starts_run(layout.cells, first) { continue }
    last = end_of_run(layout.cells, first)
    if way_up(layout.cells, first, last) is none { vent_pocket(edit layout, first, last) }
  }

  prove every cell: Cell { not is_trapped(layout.cells, cell) } by {
    breathes_by_ways_up(layout.cells, cell)
  }

  prove every number, channel in layout.channels {
    if channel.kind == :vent { is_trapped(plugged(layout.cells, number), channel.route[0]) }
  } by {
    sole_vent_is_needed(layout.cells, number, channel.route[0])
  }
}

fn vent_pocket(edit layout: Layout, first: Cell, last: Cell) {
  proved require is_whole_run(layout.cells, first, last) and is_pocket(layout.cells, first, last)
  proved require has_no_pocket_from(layout.cells, first + 1) and are_sole_vents(layout, first + 1)
  claim has_no_pocket_from(layout.cells, first) and are_sole_vents(layout, first)
  claim adds_only_channels(old layout.cells, layout.cells)

  foot: Cell = (first + last) / 2
  layout.dig(Channel { kind: :vent, route: climb(layout.cells, foot, nearest_outlet(foot)) })

  // From the pocket's roof down, the vent has taken just the cell over its foot.
  prove layout.cells[foot - columns] == :vent(old layout.channels.size)
  prove every cell: Cell {
    if row_of(cell) >= row_of(foot) - 1 and cell != foot - columns {
      layout.cells[cell] == (old layout.cells)[cell]
    }
  }

  proof becomes_sole_vent(layout.cells, old layout.channels.size, foot, first, last)
  prove every number, channel in old layout.channels {
    if channel.kind == :vent { is_sole_vent(layout.cells, number, channel.route[0]) }
  } by {
    stays_sole_vent(old layout.cells, layout.cells, number, channel.route[0], first, last)
  }
}

// A cell of the run that has no clay over it.
pub fn way_up(cells: Cells, first: Cell, last: Cell) -> Cell? {
  claim if result is some(exit) {
    first <= exit <= last and (row_of(exit) == 0 or cells[exit - columns] != :clay)
  } else {
    is_pocket(cells, first, last)
  }

  for cell in first..last + 1 {
    if row_of(cell) == 0 or cells[cell - columns] != :clay { return cell }
  }

  none
}

// A vent that would have to slope gently goes straight up, or it could open a neighbor's roof.
fn nearest_outlet(foot: Cell) -> Cell {
  require row_of(foot) > 0
  claim row_of(result) == 0 and is_steep(foot, result)

  column = outlets.min_by(outlet => (outlet - column_of(foot)).abs()) else panic("no outlets")
  cell_at(if is_steep(foot, cell_at(column, 0)) { column } else { column_of(foot) }, 0)
}
