import ../rules/mold { Mold }
import ./designs { brush_design }

expect onto_board(Point(500, -900)).distance_to(Point(500, 196)) < 0.001
expect onto_board(Point(300, 700)) == Point(300, 700)

test "the thickest thread at the top of the board is clear of the cup's rows" (style: Style) {
  expect board_center.y - board_radius - style.radius > F64(first_wax_row) * cell_size
}

test "a fine thread along a row fills just that row" {
  thread = Thread { style: :fine, points: [Point(404, 404), Point(420, 404)] }
  expect cells_under([thread]) == [cell_at(50, 50), cell_at(51, 50), cell_at(52, 50)]
}

test "any thread is one piece of wax" (style: Style, first: (u8, u8), rest: List<(u8, u8)>) {
  points = ([first] + rest).map(((x, y)) => onto_board(Point(F64(x) * 3.9, F64(y) * 4.3)))
  expect Mold(cells_under([Thread { style, points }])).count(:feed) == 1
}

test "each thread from the brush is one piece of wax" (seed: u32) {
  for thread in brush_design(seed) { expect Mold(cells_under([thread])).count(:feed) == 1 }
}

test "the wax misses no cell whose middle is under a thread" (seed: u32) {
  threads = brush_design(seed)
  drawn = Set.of(cells_under(threads).map(cell => Int(cell)))
  for thread in threads {
    for (from, to) in segments(thread.points) {
      // The brush's points are under 8 apart, and no radius is over 14, so three cells each way is
      // enough.
      (column, row) = ((from.x / 8.0).to_int_clamped(), (from.y / 8.0).to_int_clamped())
      for step in 0..49 {
        cell = cell_at(column - 3 + step % 7, row - 3 + step / 7)
        expect drawn.has(cell)
          or center_of(cell).distance_to_segment(from, to) > thread.style.radius
      }
    }
  }
}
