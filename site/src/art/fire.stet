// The fire that bakes the mold, and the wax that runs out of it.
import browser
import ../geometry { Point, canvas_height, canvas_width }
import ./pen { Pen, faded, scatter, trace_circle }

// A soft round light. `color` is its red, green and blue, as in "255 128 0".
pub fn draw_glow(pen: Pen, center: Point, radius: F64, color: Str, strength: F64) {
  glow = pen.create_radial_gradient(center.x, center.y, 0, center.x, center.y, radius)
  glow.add_color_stop(0, "rgb({color} / {strength.to_fixed(3)})")
  glow.add_color_stop(1, "rgb({color} / 0)")
  pen.fill_style = glow
  trace_circle(pen, center, radius)
  pen.fill()
}

pub fn draw_flames(pen: Pen, seconds: F64, strength: F64) {
  faded(pen, strength, () => {
    // The glows are stretched upward into tongues.
    pen.global_composite_operation = :lighter
    pen.translate(canvas_width / 2.0, canvas_height - 70.0)
    pen.scale(1, 2)
    for flame in 0..170 {
      age = (seconds * (0.8 + 0.6 * scatter(flame, 1)) + scatter(flame, 2)).floor_mod(1.0)
      across = 2.0 * scatter(flame, 3) - 1.0
      x = 330.0 * across + 16.0 * age * (seconds * 5.0 + F64(flame)).sin()
      y = -age * (150.0 - 80.0 * across * across)
      color = "255 {(160.0 - 110.0 * age).round()} 24"
      draw_glow(pen, Point(x, y), 38.0 - 24.0 * age, color, min(4.0 * age, 1.0 - age) * 0.8)
    }
  })
}

// Drops that leave the cup of a mold that's upside down.
pub fn draw_drips(pen: Pen, seconds: F64) {
  pen.fill_style = "#f3d58f"
  for drop in 0..14 {
    age = (seconds * 1.6 + scatter(drop, 1)).floor_mod(1.0)
    x = canvas_width / 2.0 + 70.0 * (scatter(drop, 2) - 0.5)
    trace_circle(pen, Point(x, -170.0 * age * age), 7.0 - 4.0 * age)
    pen.fill()
  }
}
