const corner: List<Point> = [Point(0, 0), Point(20, 0), Point(20, 0), Point(20, 10)]

expect length_of(corner) == 30.0
expect spaced(corner, 9) == [Point(0, 0), Point(10, 0), Point(20, 0), Point(20, 10)]
expect spaced([Point(4, 4), Point(4, 4)], 5) == [Point(4, 4)]
expect spaced([], 5).is_empty()
expect Point(5, 3).distance_to_line(corner) == 3.0
expect Point(23, 14).distance_to_line(corner) == 5.0
expect Point(3, 4).distance_to_line([Point(0, 0)]) == 5.0

expect steadied([Point(0, 0), Point(5, 8), Point(10, 0)], 1)
  == [Point(0, 0), Point(5, 4), Point(10, 0)]

test "a rounded line keeps its ends and misses its corner" {
  curve = rounded([Point(0, 0), Point(40, 0), Point(40, 40)])
  expect curve.first() == Point(0, 0) and curve.last() == Point(40, 40)
  expect 5.0 < Point(40, 0).distance_to_line(curve) < 10.0
}

expect hull_of([]).is_empty()
expect hull_of([Point(3, 4)]) == [Point(3, 4)]
expect hull_of([Point(0, 5), Point(0, 9), Point(0, 1)]) == [Point(0, 1), Point(0, 9), Point(0, 1)]
expect hull_of(corner + [Point(15, 2)]) == [Point(0, 0), Point(20, 0), Point(20, 10), Point(0, 0)]
