// The facts about rising paths that the proofs use. None of this runs.
import ./grid { Cell, columns, is_rising_step, row_of }
import ./passages { Cells, Trail, can_breathe, is_open, is_path_out, is_whole_run }
import ./route { climbs_from }

proof fn path_lets_air_out(cells: Cells, cell: Cell, limit: Int, path: Trail) {
  require is_path_out(cells, cell, limit, path)
  claim can_breathe(cells, cell, limit)
}

pub proof fn top_row_breathes(cells: Cells, cell: Cell, limit: Int) {
  require is_open(cells[cell], limit)
  claim if row_of(cell) == 0 { can_breathe(cells, cell, limit) }

  if row_of(cell) == 0 {
    path_lets_air_out(cells, cell, limit, Trail { steps: [cell] })
  }
}

proof fn breathes_through(cells: Cells, cell: Cell, next: Cell, limit: Int) {
  require is_open(cells[cell], limit) and is_rising_step(cell, next)
  require can_breathe(cells, next, limit)
  claim can_breathe(cells, cell, limit)

  prove every path: Trail {
    if is_path_out(cells, next, limit, path) { can_breathe(cells, cell, limit) }
  } by {
    path_lets_air_out(cells, cell, limit, Trail { steps: [cell] + path.steps })
  }
}

// Opening more cells traps no air in those that were open.
pub proof fn keeps_breathing(before: Cells, limit: Int, after: Cells, new_limit: Int) {
  require every cell: Cell {
    if is_open(before[cell], limit) { is_open(after[cell], new_limit) }
  }

  claim every cell: Cell {
    if can_breathe(before, cell, limit) { can_breathe(after, cell, new_limit) }
  }
}

pub proof fn route_breathes(cells: Cells, route: [Cell], from: Int, limit: Int) {
  require 0 <= from < route.size and climbs_from(route, route[0])
  require every i in 0..route.size { is_open(cells[route[i]], limit) }
  require can_breathe(cells, route[route.size - 1], limit)
  claim every i in from..route.size { can_breathe(cells, route[i], limit) }
  decreases route.size - from

  if from < route.size - 1 {
    route_breathes(cells, route, from + 1, limit)
    breathes_through(cells, route[from], route[from + 1], limit)
  }
}

proof fn breathes_along_row(cells: Cells, from: Cell, to: Cell, limit: Int) {
  require row_of(from) == row_of(to) and can_breathe(cells, to, limit)
  require every cell in min(from, to)..max(from, to) + 1 { is_open(cells[cell], limit) }
  claim can_breathe(cells, from, limit)
  decreases (to - from).abs()

  if from != to {
    next: Cell = if from < to { from + 1 } else { from - 1 }
    breathes_along_row(cells, next, to, limit)
    breathes_through(cells, from, next, limit)
  }
}

// A whole run breathes if air can get out by going up from one of its cells.
pub proof fn run_breathes(cells: Cells, first: Cell, last: Cell, exit: Cell, limit: Int) {
  require first <= exit <= last and row_of(first) == row_of(last)
  require every cell in first..last + 1 { is_open(cells[cell], limit) }
  require row_of(exit) == 0 or can_breathe(cells, exit - columns, limit)
  claim every cell in first..last + 1 { can_breathe(cells, cell, limit) }

  top_row_breathes(cells, exit, limit)
  if row_of(exit) > 0 { breathes_through(cells, exit, exit - columns, limit) }
  prove every cell in first..last + 1 { can_breathe(cells, cell, limit) } by {
    breathes_along_row(cells, cell, exit, limit)
  }
}

// A path that never goes down can't leave a run that has clay above it and at both ends.
pub proof fn roofed_run_is_trapped(cells: Cells, first: Cell, last: Cell, cell: Cell, limit: Int) {
  require is_whole_run(cells, first, last) and first <= cell <= last and row_of(first) > 0
  require every below in first..last + 1 { cells[below - columns] == :clay }
  claim not can_breathe(cells, cell, limit)

  prove every path: Trail {
    if is_path_out(cells, cell, limit, path) { false }
  } by {
    prove every i in 0..path.steps.size { first <= path.steps[i] <= last }
  }
}
