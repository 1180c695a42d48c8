// The facts about joined cells that the proofs use. None of this runs.
import ./flood { Marks, is_sealed }
import ./grid { Cell, are_touching }
import ./passages { Cells, Trail, are_joined, is_path_between }

proof fn path_joins(cells: Cells, from: Cell, to: Cell, path: Trail) {
  require is_path_between(cells, from, to, path)
  claim are_joined(cells, from, to)
}

pub proof fn joined_to_itself(cells: Cells, cell: Cell) {
  require cells[cell] != :clay
  claim are_joined(cells, cell, cell)

  path_joins(cells, cell, cell, Trail { steps: [cell] })
}

pub proof fn joined_to_neighbor(cells: Cells, from: Cell, cell: Cell, next: Cell) {
  require are_joined(cells, from, cell) and are_touching(cell, next) and cells[next] != :clay
  claim are_joined(cells, from, next)

  prove every path: Trail {
    if is_path_between(cells, from, cell, path) { are_joined(cells, from, next) }
  } by {
    path_joins(cells, from, next, Trail { steps: path.steps + [next] })
  }
}

// No path leads out of marks that are sealed.
pub proof fn joined_cells_are_marked(cells: Cells, marks: Marks, from: Cell) {
  require is_sealed(cells, marks) and marks[from]
  claim every cell: Cell {
    if are_joined(cells, from, cell) { marks[cell] }
  }

  prove every cell: Cell {
    every path: Trail {
      if is_path_between(cells, from, cell, path) { marks[cell] }
    }
  } by {
    prove every i in 0..path.steps.size { marks[path.steps[i]] }
  }
}
