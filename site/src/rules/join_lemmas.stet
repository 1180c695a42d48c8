// The facts about joined cells that the proofs use. None of this runs.
import ./feed_lemmas { unmarked_is_unfed }
import ./flood { Marks, is_sealed }
import ./grid { Cell, are_touching }
import ./passages { Cells, Trail, WaxCell, are_joined, is_fed, is_path_between, spout }
import ./pieces { find_pieces, is_held_by, piece_count }

proof fn path_joins(cells: Cells, from: Cell, to: Cell, path: Trail) {
  require is_path_between(cells, from, to, path)
  claim are_joined(cells, from, to)
}

pub proof fn joined_to_itself(cells: Cells, cell: Cell) {
  require cells[cell] != :clay
  claim are_joined(cells, cell, cell)

  path_joins(cells, cell, cell, Trail { steps: [cell] })
}

pub proof fn joined_to_neighbor(cells: Cells, from: Cell, cell: Cell, next: Cell) {
  require are_joined(cells, from, cell) and are_touching(cell, next) and cells[next] != :clay
  claim are_joined(cells, from, next)

  prove every path: Trail {
    if is_path_between(cells, from, cell, path) { are_joined(cells, from, next) }
  } by {
    path_joins(cells, from, next, Trail { steps: path.steps + [next] })
  }
}

// No path leads out of marks that are sealed.
pub proof fn joined_cells_are_marked(cells: Cells, marks: Marks, from: Cell) {
  require is_sealed(cells, marks) and marks[from]
  claim every cell: Cell {
    if are_joined(cells, from, cell) { marks[cell] }
  }

  prove every cell: Cell {
    every path: Trail {
      if is_path_between(cells, from, cell, path) { marks[cell] }
    }
  } by {
    prove every i in 0..path.steps.size { marks[path.steps[i]] }
  }
}

pub proof fn fed_is_joined(cells: Cells, cell: Cell) {
  require is_fed(cells, cell)
  claim are_joined(cells, cell, spout)
}

proof fn stays_joined(before: Cells, after: Cells, from: Cell, to: Cell) {
  require are_joined(before, from, to)
  require every cell: Cell {
    if before[cell] != :clay and are_joined(before, from, cell) { after[cell] != :clay }
  }

  claim are_joined(after, from, to)

  prove every path: Trail {
    if is_path_between(before, from, to, path) { are_joined(after, from, to) }
  } by {
    prove every i in 0..path.steps.size { are_joined(before, from, path.steps[i]) } by {
      path_joins(before, from, path.steps[i], Trail { steps: path.steps[..i + 1] })
    }
  }
}

// What's held stays held, so long as none of it is taken away.
pub proof fn stays_held(before: Cells, after: Cells, drawn: [WaxCell]) {
  require every cell: Cell {
    if before[cell] != :clay and is_held_by(before, drawn, cell) { after[cell] != :clay }
  }

  claim every cell: Cell {
    if is_held_by(before, drawn, cell) { is_held_by(after, drawn, cell) }
  }

  prove every cell: Cell {
    every wax in drawn {
      if are_joined(before, wax, cell) { are_joined(after, wax, cell) }
    }
  } by {
    stays_joined(before, after, wax, cell)
  }
}

// Wax that's all connected to the cup is one piece.
pub proof fn fed_wax_is_one_piece(cells: Cells, drawn: [WaxCell]) {
  require not drawn.is_empty()
    and every cell in drawn { cells[cell] == :wax and is_fed(cells, cell) }
  claim piece_count(cells, drawn) == 1
  decreases drawn.size

  if drawn.size > 1 {
    earlier = drawn[..drawn.size - 1]
    fed_wax_is_one_piece(cells, earlier)
    (held, _) = find_pieces(cells, earlier)

    // What holds the earlier cells reaches the spout, so it takes in all that's fed.
    fed_is_joined(cells, earlier[0])
    if not held[drawn[drawn.size - 1]] { unmarked_is_unfed(cells, held, drawn[drawn.size - 1]) }
  }
}
