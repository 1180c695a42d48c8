// Finds the hollow cells that are joined to one another.
import ./grid { Cell, are_touching, cell_count, neighbors }
import ./feed_lemmas { fed_by_neighbor }
import ./join_lemmas { joined_cells_are_marked, joined_to_itself, joined_to_neighbor }
import ./passages { Cells, are_joined, is_fed }

pub type Marks = List<Bool> where it.size == cell_count

pub fn no_marks() -> Marks { List.filled(cell_count, false) }

pub spec fn has_no_vents(cells: Cells) -> Bool {
  every cell: Cell { cells[cell] is not :vent(_) }
}

pub spec fn are_fed(cells: Cells, marks: Marks) -> Bool {
  every cell: Cell {
    if marks[cell] { is_fed(cells, cell) }
  }
}

pub spec fn are_neighbors_marked(cells: Cells, marks: Marks, cell: Cell) -> Bool {
  every next: Cell {
    if are_touching(cell, next) and cells[next] != :clay { marks[next] }
  }
}

// The marks stop only at clay, so they cover each piece wholly or not at all.
pub spec fn is_sealed(cells: Cells, marks: Marks) -> Bool {
  every cell: Cell {
    if marks[cell] { are_neighbors_marked(cells, marks, cell) }
  }
}

// Marks `start`, and all that can be reached from it without crossing clay or an earlier mark.
pub fn flood(cells: Cells, edit marks: Marks, start: Cell) {
  proved require cells[start] != :clay
  spec is_from_cup = has_no_vents(cells) and is_fed(cells, start) and are_fed(cells, old marks)
  claim if is_from_cup { are_fed(cells, marks) }
  claim marks[start] and every cell: Cell {
    if (old marks)[cell] { marks[cell] }
  }

  claim every cell: Cell {
    if marks[cell] and not (old marks)[cell] { are_neighbors_marked(cells, marks, cell) }
  }

  spec was_sealed = is_sealed(cells, old marks)
  claim if was_sealed { is_sealed(cells, marks) }
  claim if was_sealed {
    every cell: Cell {
      marks[cell] == ((old marks)[cell] or are_joined(cells, start, cell))
    }
  }

  proof joined_to_itself(cells, start)
  var pending: List<Cell> = [start]
  marks[start] = true
  while pending.pop() is some(cell) {
    invariant if is_from_cup { are_fed(cells, marks) }
    invariant every waiting in pending { marks[waiting] and are_joined(cells, start, waiting) }
    invariant every marked: Cell {
      if marks[marked] { (old marks)[marked] or are_joined(cells, start, marked) }
    }

    invariant every marked: Cell {
      if marks[marked] and not (old marks)[marked] {
        pending.has(marked) or are_neighbors_marked(cells, marks, marked)
      }
    }

    decreases marks.count(mark => not mark) + pending.size

    spec work_left = marks.count(mark => not mark) + pending.size
    around = neighbors(cell)
    for at, next in around {
      invariant every i in 0..at { marks[around[i]] or cells[around[i]] == :clay }
      invariant marks.count(mark => not mark) + pending.size == work_left
      invariant every marked: Cell {
        if marks[marked] and not (old marks)[marked] and marked != cell {
          pending.has(marked) or are_neighbors_marked(cells, marks, marked)
        }
      }

      if marks[next] or cells[next] == :clay { continue }
      prove if is_from_cup { is_fed(cells, next) } by { fed_by_neighbor(cells, next, cell) }
      proof joined_to_neighbor(cells, start, cell, next)
      marks[next] = true
      pending.push(next)
    }

    // Nothing beside this cell is left to mark, so it needn't be pending any more.
    prove are_neighbors_marked(cells, marks, cell)
  }

  proof if was_sealed { joined_cells_are_marked(cells, marks, start) }
}
