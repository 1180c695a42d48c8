// The separate pieces that an ornament is in.
import ./flood { Marks, flood, is_sealed, no_marks }
import ./grid { Cell, cell_count }
import ./join_lemmas { joined_cells_are_marked }
import ./passages { Cells, Fill, WaxCell, are_joined }

pub spec fn is_held_by(cells: Cells, drawn: [WaxCell], cell: Cell) -> Bool {
  any wax in drawn { are_joined(cells, wax, cell) }
}

pub spec fn is_all_held(cells: Cells, drawn: [WaxCell]) -> Bool {
  every cell: Cell {
    if cells[cell] != :clay { is_held_by(cells, drawn, cell) }
  }
}

// Each piece is counted at its first drawn cell, which is the one that no earlier one is joined to.
pub spec fn piece_count(cells: Cells, drawn: [WaxCell]) -> Int {
  last = drawn.last() else return 0
  earlier = drawn[..drawn.size - 1]
  piece_count(cells, earlier) + if is_held_by(cells, earlier, last) { 0 } else { 1 }
}

// Marks all that's joined to the ornament, and counts the separate pieces that it's in.
pub fn find_pieces(cells: Cells, drawn: [WaxCell]) -> (Marks, Int) {
  proved require every cell in drawn { cells[cell] == :wax }
  claim every cell in drawn { result.0[cell] }
  claim every cell: Cell { result.0[cell] == is_held_by(cells, drawn, cell) }
  claim is_sealed(cells, result.0) and result.1 == piece_count(cells, drawn)

  var marks: Marks = no_marks(), count = 0
  for at, wax in drawn {
    // The marks are those of the drawn cells so far.
    invariant every cell: Cell { marks[cell] == is_held_by(cells, drawn[..at], cell) }

    // The marks cover whole pieces, so a cell that isn't marked begins a new one.
    invariant is_sealed(cells, marks) and count == piece_count(cells, drawn[..at])

    proof if marks[wax] { joined_cells_are_marked(cells, marks, wax) }
    if marks[wax] { continue }
    flood(cells, edit marks, wax)
    count += 1
  }

  (marks, count)
}

// These cells alone, with no cup and no channels.
pub fn only_wax(drawn: [WaxCell]) -> Cells {
  claim every cell: Cell {
    result[cell] == if (any wax in drawn { wax == cell }) { :wax } else { :clay }
  }

  var cells: Cells = List.filled(cell_count, Fill.clay)
  for cell in drawn { cells[cell] = :wax }
  cells
}
