import math { tau }
import ./board { board_center, is_near_board }
import ./generators { brush_design }

fn dots(places: [(F64, F64)]) -> List<Thread> {
  places.map(((x, y)) => Thread { style: :thick, points: [Point(x, y)] })
}

expect not each(Outline.all).around([]).holds(board_center)
expect not each(Outline.all).around([]).cells().has(true)

test "Round reaches 30 beyond the farthest center line, on every side of the board's middle" {
  area = Outline.round.around(dots([(520, 636), (500, 536)]))
  expect area.holds(Point(500, 766)) and not area.holds(Point(500, 766.1))
  expect area.holds(Point(370, 636)) and not area.holds(Point(369.9, 636))
}

test "Fitted reaches 30 beyond a dot, or the string between two" {
  one = Outline.fitted.around(dots([(400, 636)]))
  expect one.holds(Point(418, 660)) and not one.holds(Point(418, 660.1))
  two = Outline.fitted.around(dots([(400, 636), (600, 636)]))
  expect two.holds(Point(500, 666)) and not two.holds(Point(500, 666.1))
  expect two.holds(Point(630, 636)) and not two.holds(Point(630.1, 636))
}

test "a backing stops at the board's rim" {
  area = each(Outline.all).around(dots([(930, 636)]))
  expect area.holds(Point(940, 636)) and not area.holds(Point(940.1, 636))
}

// A plain model of the string. A place is outside it just if it's beyond every point in some
// direction.
test "Fitted has the cells that are no more than 30 beyond the threads in any direction" (
  seed: u32,
) {
  threads = brush_design(seed)
  points = threads.flat_map(thread => thread.points)
  limits = List.filled_by(360, degree => {
    way = Point(0, 0).moved(tau * F64(degree) / 360.0, 1)
    (way, points.map(point => point.x * way.x + point.y * way.y).max() else 0.0)
  })

  for cell, is_backed in Outline.fitted.around(threads).cells() {
    place = center_of(cell)
    is_within = limits.all(((way, limit)) => place.x * way.x + place.y * way.y <= limit + 30.001)
    if is_backed { expect is_within and is_near_board(place, 0) }

    // Between two of the directions, the model can reach 4 too far along a side of 880.
    if not is_backed and is_within and is_near_board(place, 0) {
      expect limits.any(((way, limit)) => place.x * way.x + place.y * way.y > limit + 26.0)
    }
  }
}

test "an area's cells are those whose centers it holds" (outline: Outline, seed: u32) {
  area = outline.around(brush_design(seed))
  for cell, is_backed in area.cells() { expect is_backed == area.holds(center_of(cell)) }
}
