import ../geometry { Point, sheet_height, sheet_width }

// Where on the sheet an event of a scene's canvas happened.
pub fn point_of(event: PointerEvent) -> Point {
  Point(event.x * sheet_width / event.width, event.y * sheet_height / event.height)
}
