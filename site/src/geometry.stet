// Points and lines on the canvas, in its own pixels, whatever size it's shown at.
import json { Json }
import ./rules/grid { Cell, column_of, columns, row_of, rows }

pub const cell_size = 8.0
pub const canvas_width = F64(columns) * cell_size
pub const canvas_height = F64(rows) * cell_size
pub const canvas_center = Point(canvas_width / 2.0, canvas_height / 2.0)

pub data Point { x: F64, y: F64 }
pub Point is Json

pub fn Point.new(x: F64, y: F64) -> Point { Point { x, y } }

pub fn center_of(cell: Cell) -> Point {
  claim result.is_in(cell)

  Point((F64(column_of(cell)) + 0.5) * cell_size, (F64(row_of(cell)) + 0.5) * cell_size)
}

pub spec fn Point.is_in(self, cell: Cell) -> Bool {
  F64(column_of(cell)) * cell_size <= @x <= F64(column_of(cell) + 1) * cell_size
    and F64(row_of(cell)) * cell_size <= @y <= F64(row_of(cell) + 1) * cell_size
}

// The nearest point of the cell's square.
pub fn Point.kept_in(self, cell: Cell) -> Point {
  claim result.is_in(cell)

  Point(kept_in_strip(@x, column_of(cell)), kept_in_strip(@y, row_of(cell)))
}

// Unlike `clamp`, this is in range even for a NaN.
fn kept_in_strip(place: F64, strip: Int) -> F64 {
  (low, high) = (F64(strip) * cell_size, F64(strip + 1) * cell_size)
  if place > high { high } else if place > low { place } else { low }
}

pub fn Point.distance_to(self, other: Point) -> F64 {
  (dx, dy) = (other.x - @x, other.y - @y)
  (dx * dx + dy * dy).sqrt()
}

pub fn Point.angle_to(self, other: Point) -> F64 { (other.y - @y).atan2(other.x - @x) }

pub fn Point.toward(self, other: Point, share: F64) -> Point {
  Point(@x + (other.x - @x) * share, @y + (other.y - @y) * share)
}

pub fn Point.moved(self, angle: F64, distance: F64) -> Point {
  Point(@x + angle.cos() * distance, @y + angle.sin() * distance)
}

pub fn Point.distance_to_segment(self, from: Point, to: Point) -> F64 {
  @distance_to(@nearest_on_segment(from, to))
}

pub fn Point.nearest_on_segment(self, from: Point, to: Point) -> Point {
  (dx, dy) = (to.x - from.x, to.y - from.y)
  if dx == 0.0 and dy == 0.0 { return from }
  along = ((@x - from.x) * dx + (@y - from.y) * dy) / (dx * dx + dy * dy)
  from.toward(to, along.clamp(0.0, 1.0))
}

pub fn Point.distance_to_line(self, line: [Point]) -> F64 {
  segments(line).map(((from, to)) => @distance_to_segment(from, to)).min() else F64.infinity()
}

// A line of one point is a dot, which has one segment of no length.
pub fn segments(line: [Point]) -> List<(Point, Point)> {
  if line is [only] { return [(only, only)] }
  List.filled_by(max(line.size - 1, 0), i => (line[i], line[i + 1]))
}

pub fn length_of(line: [Point]) -> F64 { segments(line).sum(((from, to)) => from.distance_to(to)) }

// Points at equal steps along the line, from end to end, about `spacing` apart.
pub fn spaced(line: [Point], spacing: F64) -> List<Point> {
  length = length_of(line)
  count = (length / spacing).round().to_int_clamped(0)
  if count == 0 { return line[..min(line.size, 1)] }

  step = length / F64(count)
  var points = List<Point>(), walked = 0.0
  for (from, to) in segments(line) {
    span = from.distance_to(to)
    while points.size < count and F64(points.size) * step < walked + span {
      points.push(from.toward(to, (F64(points.size) * step - walked) / span))
    }

    walked += span
  }

  points + [line[line.size - 1]]
}

// Cuts the corners off a line until it's a curve. Its ends stay where they are.
pub fn rounded(line: [Point], passes: Int = 3) -> List<Point> {
  if passes == 0 or line.size < 3 { return line }
  middle = segments(line).flat_map(((from, to)) => [from.toward(to, 0.25), from.toward(to, 0.75)])
  rounded([line[0]] + middle + [line[line.size - 1]], passes: passes - 1)
}

// Evens out small wobbles, by drawing each point toward its neighbors. The ends stay put.
pub fn steadied(take line: List<Point>, passes: Int) -> List<Point> {
  for _ in 0..passes {
    before = copy line
    for i in 1..line.size - 1 {
      line[i] = before[i].toward(before[i - 1].toward(before[i + 1], 0.5), 0.5)
    }
  }

  line
}

// Positive if the way from `from` through `by` to `to` turns clockwise, and 0 if it's straight.
pub fn turn_of(from: Point, by: Point, to: Point) -> F64 {
  (by.x - from.x) * (to.y - from.y) - (by.y - from.y) * (to.x - from.x)
}

// The corners of a string that's pulled tight round the points. It runs clockwise, and ends where
// it began.
pub fn hull_of(points: [Point]) -> List<Point> {
  if points.is_empty() { return [] }
  in_order = points.sorted_by(point => (point.x, point.y))
  half_hull(in_order) + half_hull(in_order.reversed())[1..]
}

fn half_hull(in_order: [Point]) -> List<Point> {
  var corners = List<Point>()
  for point in in_order {
    while corners is [.., from, by] and turn_of(from, by, point) <= 0.0 { _ = corners.pop() }
    corners.push(point)
  }

  corners
}
