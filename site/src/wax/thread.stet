// A thread of wax on the board, and the cells of the mold that it fills.
import json { Json }
import ../geometry { Point, center_of, segments }
import ../rules/flood { Marks, no_marks }
import ../rules/grid { Cell }
import ../rules/passages { WaxCell }
import ./board { is_near_board }
import ./cells { cover, wax_cells }

// No radius is under 0.71 of a cell, or a slanting thread's cells would only meet at their corners.
pub table Style | label: Str | radius: F64 {
  fine          | "Fine"     | 7.0
  thick         | "Thick"    | 14.0
  twisted       | "Twisted"  | 11.5
  beaded        | "Beaded"   | 11.0
}

pub Style is Json

// The limit allows for rounding. It also keeps out a saved design that has been damaged.
pub data Thread { style: Style, points: List<Point> }
  where points.size > 0 and points.all(point => is_near_board(point, 1))

pub Thread is Json

pub fn Thread.is_near(self, point: Point, reach: F64) -> Bool {
  point.distance_to_line(@points) <= @style.radius + reach
}

pub spec fn is_under(threads: [Thread], cell: Cell) -> Bool {
  any thread in threads {
    any (from, to) in segments(thread.points) {
      center_of(cell).distance_to_segment(from, to) <= thread.style.radius
    }
  }
}

// The cells whose centers are under a thread, from the top left.
pub fn cells_under(threads: [Thread]) -> List<WaxCell> {
  claim every cell in result { is_under(threads, cell) }

  var covered: Marks = no_marks()
  for thread in threads {
    invariant every cell: Cell {
      if covered[cell] { is_under(threads, cell) }
    }

    for (from, to) in segments(thread.points) { cover(edit covered, from, to, thread.style.radius) }
  }

  wax_cells(covered)
}
