// The course that a channel takes through the clay.
import ./grid { Cell, Row, column_of, columns, is_rising_step, neighbors, row_of }
import ./passages { Cells, Fill }

// The route starts at `foot`, leaves its row at once, and never goes down. It doesn't go on along
// the top of the mold, where the air is already out and a step sideways would only make a hook.
pub spec fn climbs_from(route: [Cell], foot: Cell) -> Bool {
  route.size >= 2
    and route[0] == foot
    and (every i in 1..route.size { is_rising_step(route[i - 1], route[i]) })
    and (every i in 1..route.size { row_of(route[i]) < row_of(foot) })
    and (every i in 0..route.size - 1 { row_of(route[i]) > 0 })
}

// The route starts in something else, and climbs through nothing but `fill` until it comes out of
// that or gets to the top of the mold.
pub spec fn climbs_through(cells: Cells, route: [Cell], fill: Fill) -> Bool {
  route.size >= 2
    and climbs_from(route, route[0])
    and cells[route[0]] != fill
    and cells[route[1]] == fill
    and (every i in 1..route.size - 1 { cells[route[i]] == fill })
    and (cells[route[route.size - 1]] != fill or row_of(route[route.size - 1]) == 0)
}

pub fn is_steep(foot: Cell, goal: Cell) -> Bool {
  (column_of(goal) - column_of(foot)).abs() < row_of(foot) - row_of(goal)
}

// Climbs from `foot` toward `goal`, and stops early at the top or at anything that isn't clay.
pub fn climb(cells: Cells, foot: Cell, goal: Cell) -> List<Cell> {
  require row_of(goal) < row_of(foot)
  claim climbs_from(result, foot)
  claim every i in 1..result.size - 1 { cells[result[i]] == :clay }
  spec end = result[result.size - 1]
  claim end == goal or cells[end] != :clay or (row_of(end) == 0 and row_of(goal) == 0)

  // A steep route takes only one cell of clay from the row over its foot.
  claim if is_steep(foot, goal) {
    every i in 2..result.size {
      cells[result[i]] != :clay or row_of(result[i]) < row_of(foot) - 1
    }
  }

  var head: Cell = foot - columns
  var route: List<Cell> = [foot, head]
  while head != goal and row_of(head) > 0 and cells[head] == :clay {
    invariant climbs_from(route, foot) and route[route.size - 1] == head
    invariant cells[head] != :clay or row_of(head) >= row_of(goal)
    decreases if cells[head] == :clay {
      1 + row_of(head) + (column_of(goal) - column_of(head)).abs()
    } else {
      0
    }

    head = opening_beside(cells, head) else step_along_curve(head, foot, goal)
    route.push(head)
  }

  route
}

fn opening_beside(cells: Cells, head: Cell) -> Cell? {
  claim if result is some(next) { is_rising_step(head, next) and cells[next] != :clay }

  neighbors(head).first_where(next => is_rising_step(head, next) and cells[next] != :clay)
}

fn step_along_curve(head: Cell, foot: Cell, goal: Cell) -> Cell {
  require head != goal and row_of(goal) <= row_of(head) < row_of(foot)
  claim is_rising_step(head, result) and row_of(result) >= row_of(goal)
  claim if is_steep(foot, goal) and head == foot - columns { result == head - columns }

  gap = column_of(goal) - column_of(head)
  has_leaned_enough = (column_of(head) - column_of(foot)).abs() >= lean(row_of(head), foot, goal)
  if gap == 0 or (row_of(head) > row_of(goal) and has_leaned_enough) { return head - columns }
  if gap > 0 { head + 1 } else { head - 1 }
}

// How many columns the route has moved toward its goal by this row. The curve is a parabola, so a
// channel leaves the wax upright, which makes it easy to clip.
fn lean(row: Row, foot: Cell, goal: Cell) -> Int {
  require row_of(goal) < row_of(foot)

  climbed = row_of(foot) - row
  height = row_of(foot) - row_of(goal)
  (column_of(goal) - column_of(foot)).abs() * climbed * climbed / height / height
}
