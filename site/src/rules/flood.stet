// Finds the hollow cells that are joined to one another.
import ./grid { Cell, cell_count, neighbors }
import ./feed_lemmas { fed_by_neighbor }
import ./passages { Cells, is_fed }

pub type Marks = List<Bool> where it.size == cell_count

pub fn no_marks() -> Marks { List.filled(cell_count, false) }

pub spec fn has_no_vents(cells: Cells) -> Bool {
  every cell: Cell { cells[cell] is not :vent(_) }
}

pub spec fn are_fed(cells: Cells, marks: Marks) -> Bool {
  every cell: Cell {
    if marks[cell] { is_fed(cells, cell) }
  }
}

// Marks `start`, and all that can be reached from it without crossing clay or an earlier mark.
pub fn flood(cells: Cells, edit marks: Marks, start: Cell) {
  spec is_from_cup = has_no_vents(cells) and is_fed(cells, start) and are_fed(cells, old marks)
  claim if is_from_cup { are_fed(cells, marks) }
  claim marks[start] and every cell: Cell {
    if (old marks)[cell] { marks[cell] }
  }

  var pending: List<Cell> = [start]
  marks[start] = true
  while pending.pop() is some(cell) {
    invariant if is_from_cup { are_fed(cells, marks) }
    invariant every waiting in pending { marks[waiting] }

    for next in neighbors(cell) {
      if marks[next] or cells[next] == :clay { continue }
      prove if is_from_cup { is_fed(cells, next) } by { fed_by_neighbor(cells, next, cell) }
      marks[next] = true
      pending.push(next)
    }
  }
}
