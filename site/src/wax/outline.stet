// The outlines that the visitor can choose for a backing, and the area that each takes in.
import json { Json }
import ../geometry { Point, center_of, hull_of, segments, turn_of }
import ../rules/flood { Marks, no_marks }
import ../rules/grid { cell_at, columns, rows }
import ./board { board_center, is_near_board }
import ./cells { cover }
import ./thread { Thread }

const margin = 30.0

pub table Outline | label: Str {
  round           | "Round"
  fitted          | "Fitted"
}

pub Outline is Json

// All of the board that's inside a closed, convex string, or within `reach` of it. A round
// backing's string is just the board's middle, and with no threads there's no string.
pub data Area { string: List<Point>, reach: F64 }

pub fn Outline.around(self, threads: [Thread]) -> Area {
  points = threads.flat_map(thread => thread.points)
  farthest = points.map(point => point.distance_to(board_center)).max()
  if self == :round and farthest is some(radius) {
    return Area { string: [board_center], reach: radius + margin }
  }

  Area { string: hull_of(points), reach: margin }
}

pub fn Area.holds(self, point: Point) -> Bool {
  sides = segments(@string)
  is_inside = sides.size > 2 and sides.all(((from, to)) => turn_of(from, to, point) > 0.0)
  is_near_board(point, 0) and (is_inside or point.distance_to_line(@string) <= @reach)
}

// The cells whose centers it holds. Asking of each would be slow, so this finds those that are near
// the string, and fills each row between them.
pub fn Area.cells(self) -> Marks {
  var near: Marks = no_marks(), inside: Marks = no_marks()
  for (from, to) in segments(@string) { cover(edit near, from, to, @reach) }
  for row in 0..rows {
    strip = near[row * columns..(row + 1) * columns]
    first = strip.find(true) else continue
    last = strip.find_last_where(is_near => is_near) else continue
    for cell in cell_at(first, row)..=cell_at(last, row) {
      inside[cell] = is_near_board(center_of(cell), 0)
    }
  }

  inside
}
