// A thread of wax on the board, and the cells of the mold that it fills.
import json { Json }
import ../geometry { Point, cell_size, center_of, segments, sheet_width }
import ../rules/flood { Marks, no_marks }
import ../rules/grid { Cell, cell_at, cell_count, columns, rows }
import ../rules/passages { WaxCell, first_wax_row }

// The board is round, so that a thread is still on it when it's mirrored or turned.
pub const board_center = Point(sheet_width / 2.0, 636)
pub const board_radius = 440.0

// No radius is under 0.71 of a cell, or a slanting thread's cells would only meet at their corners.
pub table Style | label: Str | radius: F64 {
  fine          | "Fine"     | 7.0
  thick         | "Thick"    | 14.0
  twisted       | "Twisted"  | 11.5
  beaded        | "Beaded"   | 11.0
}

pub Style is Json

// The limit allows for rounding. It also keeps out a saved design that has been damaged.
pub data Thread { style: Style, points: List<Point> }
  where points.size > 0 and points.all(point => is_near_board(point, 1))

pub Thread is Json

pub fn is_near_board(point: Point, reach: F64) -> Bool {
  board_center.distance_to(point) <= board_radius + reach
}

pub fn Thread.is_near(self, point: Point, reach: F64) -> Bool {
  point.distance_to_line(@points) <= @style.radius + reach
}

pub fn onto_board(point: Point) -> Point {
  distance = board_center.distance_to(point)
  if distance <= board_radius { point } else { board_center.toward(point, board_radius / distance) }
}

pub spec fn is_under(threads: [Thread], cell: Cell) -> Bool {
  any thread in threads {
    any (from, to) in segments(thread.points) {
      center_of(cell).distance_to_segment(from, to) <= thread.style.radius
    }
  }
}

// The cells whose centers are under a thread, from the top left.
pub fn cells_under(threads: [Thread]) -> List<WaxCell> {
  claim every cell in result { is_under(threads, cell) }

  var covered: Marks = no_marks()
  for thread in threads {
    invariant every cell: Cell {
      if covered[cell] { is_under(threads, cell) }
    }

    for (from, to) in segments(thread.points) { cover(edit covered, from, to, thread.style.radius) }
  }

  wax_cells(covered)
}

// The marked cells that wax can be in, from the top left.
pub fn wax_cells(marks: Marks) -> List<WaxCell> {
  claim every cell in result { marks[cell] }
  claim every cell: WaxCell {
    if marks[cell] { result.has(cell) }
  }

  var drawn = List<WaxCell>()
  for cell in first_wax_row * columns..cell_count {
    if marks[cell] { drawn.push(cell) }
  }

  drawn
}

pub fn cover(edit covered: Marks, from: Point, to: Point, radius: F64) {
  claim every cell: Cell {
    if covered[cell] {
      (old covered)[cell] or center_of(cell).distance_to_segment(from, to) <= radius
    }
  }

  (left, right) = cell_span(from.x, to.x, radius, columns)
  (top, bottom) = cell_span(from.y, to.y, radius, rows)
  for row in top..=bottom {
    for column in left..=right {
      cell = cell_at(column, row)
      if center_of(cell).distance_to_segment(from, to) <= radius { covered[cell] = true }
    }
  }
}

// The first and last of the columns, or the rows, that a segment's wax can reach.
pub fn cell_span(a: F64, b: F64, radius: F64, count: Int) -> (Int, Int) {
  low = (min(a, b) - radius) / cell_size
  high = (max(a, b) + radius) / cell_size
  (low.to_int_clamped(0, count - 1), high.to_int_clamped(0, count - 1))
}
