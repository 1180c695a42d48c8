// The clay mold, seen as if it were cut in half.
import browser
import math { pi }
import ../geometry { Point, canvas_height, canvas_width }
import ../timeline { ease, ramp }
import ./pen { Pen, faded, isolated, new_layer, scatter, trace_circle, tumble }
import ../wax/board { board_center }

const half_width = 482.0

pub table Clay | light: Str | dark: Str {
  wet          | "#8d7460"  | "#57443a"
  fired        | "#b96a3e"  | "#77391f"
  dim          | "#7d452b"  | "#4e2718"
}

// The mold is round below, like the board, and flat on top, where the cup and the vents open.
pub fn paint_mold(clay: Clay) -> HTMLCanvasElement {
  pen = new_layer()
  body = pen.create_radial_gradient(420, 460, 120, 500, 540, 720)
  body.add_color_stop(0, clay.light)
  body.add_color_stop(1, clay.dark)
  pen.fill_style = body
  trace_outline(pen)
  pen.fill()
  pen.clip()

  pen.stroke_style = "rgb(30 12 4 / 0.06)"
  for width in 8..80 by 8 {
    pen.line_width = width
    pen.stroke()
  }

  for grain in 0..3500 {
    pen.fill_style = if grain % 3 == 0 { "rgb(255 225 185 / 0.16)" } else { "rgb(35 14 4 / 0.16)" }
    place = Point(canvas_width * scatter(grain, 1), canvas_height * scatter(grain, 2))
    trace_circle(pen, place, 0.8 + 2.6 * scatter(grain, 3).powi(3))
    pen.fill()
  }

  pen.canvas
}

fn trace_outline(pen: Pen) {
  (left, right) = (board_center.x - half_width, board_center.x + half_width)
  pen.begin_path()
  pen.move_to(left + 48.0, 2)
  pen.line_to(right - 48.0, 2)
  pen.bezier_curve_to(right, 2, right - 10.0, 120, right, board_center.y)
  pen.arc(board_center.x, board_center.y, half_width, 0, pi)
  pen.bezier_curve_to(left + 10.0, 120, left, 2, left + 48.0, 2)
}

// Builds the mold up from the bottom, a handful at a time.
pub fn draw_packing(pen: Pen, mold: HTMLCanvasElement, progress: F64) {
  isolated(pen, () => {
    pen.begin_path()
    for lump in 0..110 {
      x = 100.0 * (F64(lump % 10) + scatter(lump, 4))
      y = canvas_height - 102.0 * (F64(lump / 10) + scatter(lump, 5))
      start = 0.6 * F64(lump) / 110.0 + 0.2 * scatter(lump, 6)
      pen.move_to(x, y)
      pen.arc(x, y, 145.0 * ease(progress, start, start + 0.2), 0, 2.0 * pi)
    }

    pen.clip()
    pen.draw_image(mold, 0, 0)
  })
}

const shards_across = 7

// The mold breaks from the bottom up, and its pieces drop off the canvas.
pub fn draw_shards(pen: Pen, mold: HTMLCanvasElement, progress: F64) {
  if progress <= 0.0 { return pen.draw_image(mold, 0, 0) }
  for shard in 0..shards_across * shards_across {
    (column, row) = (shard % shards_across, shard / shards_across)
    start = 0.42 - 0.05 * F64(row) + 0.18 * scatter(shard, 7)
    fallen = ramp(progress, start, start + 0.4)
    faded(pen, 1.0 - ramp(fallen, 0.7, 1), () => {
      tumble(pen, shard_corner(column, row), fallen, 2.0 * scatter(shard, 8) - 1.0)
      trace_shard(pen, column, row)
      pen.clip()
      pen.draw_image(mold, 0, 0)
    })
  }
}

fn trace_shard(pen: Pen, column: Int, row: Int) {
  pen.begin_path()
  for (right, down) in [(0, 0), (1, 0), (1, 1), (0, 1)] {
    corner = shard_corner(column + right, row + down)
    pen.line_to(corner.x, corner.y)
  }
}

// The corners are on an uneven grid that's a little larger than the canvas.
fn shard_corner(column: Int, row: Int) -> Point {
  across = F64(column) + 0.8 * (scatter(column, row) - 1.0)
  down = F64(row) + 0.8 * (scatter(column + 20, row) - 1.0)
  span = F64(shards_across) - 0.8
  Point(canvas_width * across / span, canvas_height * down / span)
}
