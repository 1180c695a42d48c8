// Gives every pocket of trapped air a way out.
import ./grid { Cell, Column, cell_at, cell_count, column_of, columns, row_of }
import ./layout { Channel, Layout, end_of_run }
import ./passages { Cells, can_breathe, is_open, is_whole_run, adds_only_channels, plugged }
import ./route { climb, climbs_through }
import ./vent_lemmas {
  keeps_breathing, roofed_run_is_trapped, route_breathes, run_breathes, top_row_breathes,
}

// Vents head for a few places on either side of the cup, so that neighbors merge on their way up.
const outlets: List<Column> = [10, 22, 34, 46, 78, 90, 102, 114]

// Each vent starts in a hollow that has no rising path out without that vent and the later ones.
pub spec fn needs_its_vents(layout: Layout) -> Bool {
  every number in 0..layout.channels.size {
    if layout.channels[number].kind == :vent {
      is_trapped(layout.cells, layout.channels[number].route[0], number)
    }
  }
}

pub spec fn has_no_spare_vent(layout: Layout) -> Bool {
  every number, channel in layout.channels {
    if channel.kind == :vent {
      is_trapped(plugged(layout.cells, number), channel.route[0], layout.channels.size)
    }
  }
}

spec fn is_trapped(cells: Cells, cell: Cell, plugged_from: Int) -> Bool {
  is_open(cells[cell], plugged_from) and not can_breathe(cells, cell, plugged_from)
}

pub spec fn breathes_before(layout: Layout, end: Int) -> Bool {
  every cell: Cell {
    if cell < end and layout.cells[cell] != :clay {
      can_breathe(layout.cells, cell, layout.channels.size)
    }
  }
}

// This works down from the top, a run at a time. All that's above a run can already breathe, so the
// run is a pocket only if its whole roof is clay.
pub fn add_vents(edit layout: Layout) {
  proved require needs_its_vents(layout)
  claim needs_its_vents(layout)
  claim breathes_before(layout, cell_count) and adds_only_channels(old layout.cells, layout.cells)

  var first = 0
  while first < cell_count {
    // Everything above this cell, or to its left in the same row, has a way out.
    invariant breathes_before(layout, first) and adds_only_channels(old layout.cells, layout.cells)

    // The search never stops in the middle of a run.
    invariant first % columns == 0
      or layout.cells[first - 1] == :clay
      or layout.cells[first] == :clay

    if layout.cells[first] == :clay {
      first += 1
    } else {
      last = end_of_run(layout.cells, first)
      vent_if_trapped(edit layout, first, last)
      first = last + 1
    }
  }
}

fn vent_if_trapped(edit layout: Layout, first: Cell, last: Cell) {
  proved require needs_its_vents(layout)
  proved require breathes_before(layout, first) and is_whole_run(layout.cells, first, last)
  claim needs_its_vents(layout)
  claim breathes_before(layout, last + 1) and adds_only_channels(old layout.cells, layout.cells)
  claim is_whole_run(layout.cells, first, last)

  if way_up(layout.cells, first, last) is some(exit) {
    proof run_breathes(layout.cells, first, last, exit, layout.channels.size)
    return
  }

  foot: Cell = (first + last) / 2
  proof roofed_run_is_trapped(layout.cells, first, last, foot, layout.channels.size)
  vent = Channel { kind: :vent, route: climb(layout.cells, foot, nearest_outlet(foot)) }
  dig_vent(edit layout, vent)

  proof top_row_breathes(layout.cells, vent.route[vent.route.size - 1], layout.channels.size)
  proof route_breathes(layout.cells, vent.route, 0, layout.channels.size)
  proof run_breathes(layout.cells, first, last, foot, layout.channels.size)
}

// A cell of the run that has no clay over it.
fn way_up(cells: Cells, first: Cell, last: Cell) -> Cell? {
  claim if result is some(exit) {
    first <= exit <= last and (row_of(exit) == 0 or cells[exit - columns] != :clay)
  } else {
    every cell in first..last + 1 { row_of(cell) > 0 and cells[cell - columns] == :clay }
  }

  for cell in first..last + 1 {
    if row_of(cell) == 0 or cells[cell - columns] != :clay { return cell }
  }

  none
}

fn nearest_outlet(foot: Cell) -> Cell {
  claim row_of(result) == 0

  column = outlets.min_by(outlet => (outlet - column_of(foot)).abs()) else panic("no outlets")
  cell_at(column, 0)
}

fn dig_vent(edit layout: Layout, vent: Channel) {
  proved require needs_its_vents(layout)
  proved require climbs_through(layout.cells, vent.route, :clay)
  proved require vent.kind == :vent
    and is_trapped(layout.cells, vent.route[0], layout.channels.size)
  claim needs_its_vents(layout)
  claim adds_only_channels(old layout.cells, layout.cells)
  claim every cell: Cell {
    (layout.cells[cell] != :clay) == ((old layout.cells)[cell] != :clay or vent.route.has(cell))
  }

  claim every cell: Cell {
    if can_breathe(old layout.cells, cell, old layout.channels.size) {
      can_breathe(layout.cells, cell, layout.channels.size)
    }
  }

  layout.dig(vent)

  // A new vent blocks nothing that had a way out.
  proof keeps_breathing(
    old layout.cells,
    old layout.channels.size,
    layout.cells,
    layout.channels.size,
  )

  // With the new vent plugged, the mold is as it was, so each earlier vent is still justified.
  prove every number in 0..layout.channels.size {
    every cell: Cell {
      if is_trapped(old layout.cells, cell, number) { is_trapped(layout.cells, cell, number) }
    }
  } by {
    keeps_breathing(layout.cells, number, old layout.cells, number)
  }
}
