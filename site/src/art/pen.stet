// Small helpers for drawing on a canvas.
import browser
import math { tau }
import ../geometry { Point, canvas_height, canvas_width }
import ./rods { Rod }
import ./tones { Tones }

pub type Pen = CanvasRenderingContext2D

pub fn pen_of(canvas: HTMLCanvasElement) -> Pen {
  canvas.get_context("2d") else panic("this browser has no 2D canvas")
}

// The pen of a new canvas that isn't on the page.
pub fn new_layer(width: F64 = canvas_width, height: F64 = canvas_height) -> Pen {
  canvas = document.create_element("canvas")
  canvas.width = width
  canvas.height = height
  pen_of(canvas)
}

// Whatever `draw` does to the pen's settings is undone afterward.
pub fn isolated(pen: Pen, draw: fn()) {
  pen.save()
  draw()
  pen.restore()
}

pub fn faded(pen: Pen, opacity: F64, draw: fn()) {
  if opacity <= 0.0 { return }
  isolated(pen, () => {
    pen.global_alpha = pen.global_alpha * min(opacity, 1.0)
    draw()
  })
}

pub fn trace_circle(pen: Pen, center: Point, radius: F64) {
  pen.begin_path()
  pen.arc(center.x, center.y, radius, 0, tau)
}

// Adds a line to the path that's being traced.
pub fn trace_line(pen: Pen, line: [Point]) {
  start = line.first() else return

  // Some browsers draw nothing for a line of no length.
  pen.move_to(start.x + 0.01, start.y)
  for point in line { pen.line_to(point.x, point.y) }
}

// Draws all that's within `radius` of a line, and leaves the line as the path.
pub fn stroke_line(pen: Pen, line: [Point], radius: F64) {
  pen.line_cap = :round
  pen.line_join = :round
  pen.line_width = 2.0 * radius
  pen.begin_path()
  trace_line(pen, line)
  pen.stroke()
}

// Draws rods in one flat color. `share` scales their thickness.
pub fn stroke_rods(pen: Pen, rods: [Rod], color: Str, share: F64 = 1.0) {
  pen.stroke_style = color
  pen.line_cap = :round
  pen.begin_path()
  for i, rod in rods {
    pen.move_to(rod.from.x, rod.from.y)

    // Some browsers draw nothing for a line of no length.
    pen.line_to(rod.to.x + 0.01, rod.to.y)
    if rods.get(i + 1)?.radius == rod.radius { continue }
    pen.line_width = 2.0 * rod.radius * share
    pen.stroke()
    pen.begin_path()
  }
}

// A quick likeness of round rods, for things that change too often to be shaded.
pub fn sketch_rods(pen: Pen, rods: [Rod], tones: Tones) {
  isolated(pen, () => {
    stroke_rods(pen, rods, tones.dark)
    pen.translate(-0.6, -0.8)
    stroke_rods(pen, rods, tones.body, share: 0.72)
    pen.translate(-0.7, -0.9)
    stroke_rods(pen, rods, tones.light, share: 0.3)
  })
}

// A number from 0 to 1 that looks random, and is always the same for the same arguments.
pub fn scatter(index: Int, salt: Int) -> F64 {
  ((F64(index) * 12.9898 + F64(salt) * 78.233).sin() * 43758.5453).floor_mod(1.0)
}

// Scales and turns what's drawn next, about a point.
pub fn pivot(pen: Pen, center: Point, scale: F64 = 1.0, angle: F64 = 0.0) {
  pen.translate(center.x, center.y)
  pen.rotate(angle)
  pen.scale(scale, scale)
  pen.translate(-center.x, -center.y)
}

// Moves what's drawn next as if it had been dropped. It's off the canvas when `fallen` gets to 1.
// `spin` is from -1 to 1.
pub fn tumble(pen: Pen, center: Point, fallen: F64, spin: F64) {
  pen.translate(120.0 * spin * fallen, 1.3 * canvas_height * fallen * fallen)
  pivot(pen, center, angle: 1.5 * spin * fallen)
}
