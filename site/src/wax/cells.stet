// Finds the cells of the mold that a thread, a backing or a cut lies over.
import ../geometry { Point, cell_size, center_of }
import ../rules/flood { Marks }
import ../rules/grid { Cell, cell_at, cell_count, columns, rows }
import ../rules/passages { WaxCell, first_wax_row }

// The marked cells that wax can be in, from the top left.
pub fn wax_cells(marks: Marks) -> List<WaxCell> {
  claim every cell in result { marks[cell] }
  claim every cell: WaxCell {
    if marks[cell] { result.has(cell) }
  }

  var drawn = List<WaxCell>()
  for cell in first_wax_row * columns..cell_count {
    if marks[cell] { drawn.push(cell) }
  }

  drawn
}

// Marks the cells whose centers are within `radius` of a segment.
pub fn cover(edit covered: Marks, from: Point, to: Point, radius: F64) {
  claim every cell: Cell {
    if covered[cell] {
      (old covered)[cell] or center_of(cell).distance_to_segment(from, to) <= radius
    }
  }

  visit_cells_around(from, to, radius, cell => {
    if center_of(cell).distance_to_segment(from, to) <= radius { covered[cell] = true }
  })
}

// Goes row by row over a rectangle of cells that has all those within `radius` of a segment.
pub fn visit_cells_around(from: Point, to: Point, radius: F64, visit: fn(Cell)) {
  (left, right) = cell_span(from.x, to.x, radius, columns)
  (top, bottom) = cell_span(from.y, to.y, radius, rows)
  for row in top..=bottom {
    for column in left..=right { visit(cell_at(column, row)) }
  }
}

// The first and last of the columns, or the rows, that are within `radius` of a segment.
fn cell_span(a: F64, b: F64, radius: F64, count: Int) -> (Int, Int) {
  low = (min(a, b) - radius) / cell_size
  high = (max(a, b) + radius) / cell_size
  (low.to_int_clamped(0, count - 1), high.to_int_clamped(0, count - 1))
}
