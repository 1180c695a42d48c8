import ./board { board_center, board_radius }

expect Brush {}.threads([]).is_empty()

fn dots(repeat: Repeat) -> List<Point> {
  Brush { repeat }.threads([Point(600, 600)]).flat_map(thread => thread.points)
}

expect dots(:once) == [Point(600, 600)]
expect dots(:mirrored) == [Point(600, 600), Point(400, 600)]
expect dots(:four) == [Point(600, 600), Point(536, 736), Point(400, 672), Point(464, 536)]
expect dots(:six).size == 6

test "a ring is closed, and reaches to where the hand stopped" {
  path = [Point(500, 600), Point(900, 900), Point(560, 680)]
  points = Brush { shape: :ring }.threads(path)[0].points
  expect points.first() == points.last()
  expect points.all(point => point.distance_to(path[0]).is_near(100, 0.2))
}

test "a coil winds from its center out to where the hand stopped" {
  points = Brush { shape: :coil }.threads([Point(500, 600), Point(560, 680)])[0].points
  expect points.first() == Point(500, 600) and points.last() == Point(560, 680)
}

test "a shaky hand draws a steady line" {
  path = List.filled_by(60, i => Point(300.0 + F64(i) * 5.0, 600.0 + F64(i % 2) * 4.0))
  points = Brush {}.threads(path)[0].points
  expect points[5..points.size - 5].all(point => point.y.is_near(602, 0.5))
}

test "the wax stays on the board, wherever the hand goes" (brush: Brush, path: List<(i8, i8)>) {
  for thread in brush.threads(path.map(((x, y)) => Point(F64(x) * 10.0, F64(y) * 10.0))) {
    expect thread.points.all(point => point.distance_to(board_center) < board_radius + 0.1)
  }
}
