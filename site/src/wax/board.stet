// Where the board is on the canvas.
import ../geometry { Point, canvas_width }

// The board is round, so that a thread is still on it when it's mirrored or turned.
pub const board_center = Point(canvas_width / 2.0, 636)
pub const board_radius = 440.0

pub fn is_near_board(point: Point, reach: F64) -> Bool {
  board_center.distance_to(point) <= board_radius + reach
}

pub fn onto_board(point: Point) -> Point {
  distance = board_center.distance_to(point)
  if distance <= board_radius { point } else { board_center.toward(point, board_radius / distance) }
}
