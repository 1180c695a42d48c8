// The facts about paths to the cup that the proofs use. None of this runs.
import ./flood { Marks, are_neighbors_marked, is_sealed }
import ./grid { Cell, are_touching, row_of }
import ./passages { Cells, Trail, can_feed, is_fed, is_path_to_cup, spout }
import ./route { climbs_from }

proof fn path_feeds(cells: Cells, cell: Cell, path: Trail) {
  require is_path_to_cup(cells, cell, path)
  claim is_fed(cells, cell)
}

pub proof fn spout_is_fed(cells: Cells) {
  require cells[spout] == :cup
  claim is_fed(cells, spout)

  prove is_path_to_cup(cells, spout, Trail { steps: [spout] })
}

pub proof fn fed_by_neighbor(cells: Cells, cell: Cell, neighbor: Cell) {
  require can_feed(cells[cell]) and are_touching(cell, neighbor) and is_fed(cells, neighbor)
  claim is_fed(cells, cell)

  prove every path: Trail {
    if is_path_to_cup(cells, neighbor, path) { is_fed(cells, cell) }
  } by {
    path_feeds(cells, cell, Trail { steps: [cell] + path.steps })
  }
}

// Opening more cells cuts nothing off.
pub proof fn stays_fed(before: Cells, after: Cells) {
  require every cell: Cell {
    if can_feed(before[cell]) { can_feed(after[cell]) }
  }

  claim every cell: Cell {
    if is_fed(before, cell) { is_fed(after, cell) }
  }
}

pub proof fn fed_along_route(cells: Cells, route: [Cell], from: Int) {
  require 0 <= from < route.size and climbs_from(route, route[0])
  require every i in 0..route.size { can_feed(cells[route[i]]) }
  require is_fed(cells, route[route.size - 1])
  claim every i in from..route.size { is_fed(cells, route[i]) }
  decreases route.size - from

  if from < route.size - 1 {
    fed_along_route(cells, route, from + 1)
    fed_by_neighbor(cells, route[from], route[from + 1])
  }
}

pub proof fn fed_along_row(cells: Cells, left: Cell, right: Cell) {
  require left <= right and row_of(left) == row_of(right) and is_fed(cells, right)
  require every cell in left..right { can_feed(cells[cell]) }
  claim is_fed(cells, left)
  decreases right - left

  if left < right {
    fed_along_row(cells, left + 1, right)
    fed_by_neighbor(cells, left, left + 1)
  }
}

// No path leads into marks that are sealed.
pub proof fn unmarked_is_unfed(cells: Cells, marks: Marks, cell: Cell) {
  require is_sealed(cells, marks) and marks[spout] and not marks[cell]
  claim not is_fed(cells, cell)

  prove every path: Trail {
    if is_path_to_cup(cells, cell, path) { false }
  } by {
    prove every i in 0..path.steps.size { not marks[path.steps[i]] }
  }
}

pub proof fn marked_along_route(cells: Cells, marks: Marks, route: [Cell]) {
  require route.size > 0 and climbs_from(route, route[0]) and marks[route[0]]
  require every cell in route { cells[cell] != :clay }
  require every i in 0..route.size - 1 {
    if marks[route[i]] { are_neighbors_marked(cells, marks, route[i]) }
  }

  claim every i in 0..route.size { marks[route[i]] }
}
