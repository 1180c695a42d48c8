import ../geometry { Point, canvas_height, canvas_width }

// Where on a scene's canvas an event happened.
pub fn point_of(event: PointerEvent) -> Point {
  Point(event.x * canvas_width / event.width, event.y * canvas_height / event.height)
}
