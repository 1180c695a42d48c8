// The facts about rising paths that the proofs use. None of this runs.
import ./grid { Cell, columns, is_rising_step, row_of }
import ./layout { end_of_run }
import ./passages {
  Cells, Trail, can_breathe, is_path_out, is_pocket, is_whole_run, plugged, starts_run,
}
import ./vents { way_up }

proof fn path_lets_air_out(cells: Cells, cell: Cell, path: Trail) {
  require is_path_out(cells, cell, path)
  claim can_breathe(cells, cell)
}

proof fn top_row_breathes(cells: Cells, cell: Cell) {
  require cells[cell] != :clay
  claim if row_of(cell) == 0 { can_breathe(cells, cell) }

  if row_of(cell) == 0 { path_lets_air_out(cells, cell, Trail { steps: [cell] }) }
}

proof fn breathes_through(cells: Cells, cell: Cell, next: Cell) {
  require cells[cell] != :clay and is_rising_step(cell, next)
  require can_breathe(cells, next)
  claim can_breathe(cells, cell)

  prove every path: Trail {
    if is_path_out(cells, next, path) { can_breathe(cells, cell) }
  } by {
    path_lets_air_out(cells, cell, Trail { steps: [cell] + path.steps })
  }
}

proof fn breathes_along_row(cells: Cells, from: Cell, to: Cell) {
  require row_of(from) == row_of(to) and can_breathe(cells, to)
  require every cell in min(from, to)..max(from, to) + 1 { cells[cell] != :clay }
  claim can_breathe(cells, from)
  decreases (to - from).abs()

  if from != to {
    next: Cell = if from < to { from + 1 } else { from - 1 }
    breathes_along_row(cells, next, to)
    breathes_through(cells, from, next)
  }
}

// A whole run breathes if air can get out by going up from one of its cells.
proof fn run_breathes(cells: Cells, first: Cell, last: Cell, exit: Cell) {
  require first <= exit <= last and row_of(first) == row_of(last)
  require every cell in first..last + 1 { cells[cell] != :clay }
  require row_of(exit) == 0 or can_breathe(cells, exit - columns)
  claim every cell in first..last + 1 { can_breathe(cells, cell) }

  top_row_breathes(cells, exit)
  if row_of(exit) > 0 { breathes_through(cells, exit, exit - columns) }
  prove every cell in first..last + 1 { can_breathe(cells, cell) } by {
    breathes_along_row(cells, cell, exit)
  }
}

pub spec fn has_no_pocket_from(cells: Cells, start: Int) -> Bool {
  every first: Cell {
    every last: Cell {
      if first >= start and is_whole_run(cells, first, last) { not is_pocket(cells, first, last) }
    }
  }
}

// With no pocket, air goes along each run to a gap in its roof, until it gets to the top.
pub proof fn breathes_by_ways_up(cells: Cells, cell: Cell) {
  require has_no_pocket_from(cells, 0) and cells[cell] != :clay
  claim can_breathe(cells, cell)
  decreases cell

  if starts_run(cells, cell) {
    last = end_of_run(cells, cell)
    if way_up(cells, cell, last) is some(exit) {
      if row_of(exit) > 0 { breathes_by_ways_up(cells, exit - columns) }
      run_breathes(cells, cell, last, exit)
    }
  } else {
    breathes_by_ways_up(cells, cell - 1)
  }
}

// A path that never goes down can't leave a run that has clay above it and at both ends.
proof fn roofed_run_is_trapped(cells: Cells, first: Cell, last: Cell, cell: Cell) {
  require is_whole_run(cells, first, last) and first <= cell <= last and row_of(first) > 0
  require every below in first..last + 1 { cells[below - columns] == :clay }
  claim not can_breathe(cells, cell)

  prove every path: Trail {
    if is_path_out(cells, cell, path) { false }
  } by {
    prove every i in 0..path.steps.size { first <= path.steps[i] <= last }
  }
}

// The vent opens the run's roof over its foot, and nothing else opens it.
spec fn is_only_way_up(cells: Cells, number: Int, foot: Cell, first: Cell, last: Cell) -> Bool {
  is_whole_run(cells, first, last)
    and first <= foot <= last
    and row_of(first) > 0
    and every cell in first..last + 1 {
      cells[cell] != :vent(number)
        and cells[cell - columns] == if cell == foot { :vent(number) } else { :clay }
    }
}

pub spec fn is_sole_vent(cells: Cells, number: Int, foot: Cell) -> Bool {
  opaque
  any first: Cell {
    any last: Cell { is_only_way_up(cells, number, foot, first, last) }
  }
}

pub proof fn becomes_sole_vent(cells: Cells, number: Int, foot: Cell, first: Cell, last: Cell) {
  require is_only_way_up(cells, number, foot, first, last)
  claim is_sole_vent(cells, number, foot)
}

// Digging up from an earlier pocket leaves the vent's own run and roof as they were.
pub proof fn stays_sole_vent(
  before: Cells,
  after: Cells,
  number: Int,
  foot: Cell,
  left: Cell,
  right: Cell,
) {
  require is_sole_vent(before, number, foot) and left < foot
  require is_whole_run(before, left, right) and is_pocket(before, left, right)
  require every cell: Cell {
    if cell > right - columns { after[cell] == before[cell] }
  }

  claim is_sole_vent(after, number, foot)
}

pub proof fn sole_vent_is_needed(cells: Cells, number: Int, foot: Cell) {
  require is_sole_vent(cells, number, foot)
  claim not can_breathe(plugged(cells, number), foot)

  prove every first: Cell {
    every last: Cell {
      if is_only_way_up(cells, number, foot, first, last) {
        not can_breathe(plugged(cells, number), foot)
      }
    }
  } by {
    roofed_run_is_trapped(plugged(cells, number), first, last, foot)
  }
}
