import ./grid { cell_at, cell_count }
import ./passages { Fill }

fn solid_clay() -> Cells { List.filled(cell_count, Fill.clay) }

fn places(route: [Cell]) -> List<(Int, Int)> {
  route.map(cell => (Int(column_of(cell)), Int(row_of(cell))))
}

test "a route leaves upright, and then leans toward its goal" {
  route = climb(solid_clay(), cell_at(5, 4), cell_at(8, 1))
  expect places(route) == [(5, 4), (5, 3), (5, 2), (6, 2), (6, 1), (7, 1), (8, 1)]
}

test "a route ends as soon as it gets to the top of the mold" {
  route = climb(solid_clay(), cell_at(5, 3), cell_at(8, 0))
  expect places(route) == [(5, 3), (5, 2), (5, 1), (6, 1), (6, 0)]
}

test "a route ends in the first wax that it brushes against" {
  var cells = solid_clay()
  cells[cell_at(4, 7)] = :wax
  expect places(climb(cells, cell_at(5, 9), cell_at(5, 0))) == [(5, 9), (5, 8), (5, 7), (4, 7)]
}

test "a route through solid clay gets to any higher goal, or to the top if its goal is there" (
  a: Cell,
  b: Cell,
) {
  if row_of(a) == row_of(b) { return }
  end = climb(solid_clay(), max(a, b), min(a, b)).last() else panic("a route has cells")
  expect if row_of(min(a, b)) == 0 { row_of(end) == 0 } else { end == min(a, b) }
}
