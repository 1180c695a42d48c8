// The wax on its board.
import browser
import math { tau }
import ../geometry { Point, canvas_height, canvas_width, length_of }
import ../rules/layout { Channel }
import ../wax/backing { Cut, slot_radius }
import ../wax/board { board_center, board_radius }
import ../wax/brush { Repeat }
import ../wax/thread { Thread }
import ./backing_shape { BackingShape }
import ./backing_sprite { backing_sprite_of }
import ./pen {
  Pen, isolated, new_layer, scatter, sketch_rods, stroke_line, trace_circle, trace_line,
}
import ./rods { channel_rods, cup_rods, thread_rods }
import ./tones { cup_tones, soft_wax, tones_of }

const rim_radius = board_radius + 26.0

// A round board of dark wood.
pub fn paint_board() -> HTMLCanvasElement {
  pen = new_layer()
  wood = pen.create_radial_gradient(380, 460, 40, board_center.x, board_center.y, rim_radius)
  wood.add_color_stop(0, "#4d3323")
  wood.add_color_stop(1, "#2c1c14")
  pen.fill_style = wood
  trace_circle(pen, board_center, rim_radius)
  pen.fill()
  pen.clip()

  for ring in 0..150 {
    pen.stroke_style = "rgb(14 7 3 / {0.04 + 0.14 * scatter(ring, 1)})"
    pen.line_width = 0.8 + 2.4 * scatter(ring, 2)
    trace_circle(pen, Point(-700.0 + 60.0 * scatter(ring, 3), 900), 730.0 + 7.0 * F64(ring))
    pen.stroke()
  }

  bevel = pen.create_linear_gradient(0, 0, canvas_width, canvas_height)
  bevel.add_color_stop(0.2, "#7a5538")
  bevel.add_color_stop(0.85, "#2a1a11")
  pen.stroke_style = bevel
  pen.line_width = 18
  trace_circle(pen, board_center, rim_radius)
  pen.stroke()
  pen.canvas
}

// The board and the backing are one picture, so that a backing adds nothing to a frame of a stroke.
pub fn with_backing(board: HTMLCanvasElement, shape: BackingShape) -> HTMLCanvasElement {
  pen = new_layer()
  pen.draw_image(board, 0, 0)
  backing_sprite_of(shape, :wax).draw(pen)
  pen.canvas
}

// Each channel is drawn under the earlier ones, since those are what it joins.
pub fn draw_channels(pen: Pen, channels: [Channel]) {
  for channel in reverse channels {
    sketch_rods(pen, channel_rods(channel), tones_of(channel.kind))
  }

  for rod in cup_rods() { sketch_rods(pen, [rod], cup_tones) }
}

// Faint lines that show how a stroke will be repeated.
pub fn draw_guides(pen: Pen, repeat: Repeat) {
  if repeat == :once { return }
  spokes = max(repeat.turns, 2)
  isolated(pen, () => {
    pen.stroke_style = "rgb(243 231 211 / 0.16)"
    pen.line_width = 2
    pen.set_line_dash([4, 12])
    pen.begin_path()
    for spoke in 0..spokes {
      end = board_center.moved(tau * (0.25 + F64(spoke) / F64(spokes)), board_radius)
      pen.move_to(board_center.x, board_center.y)
      pen.line_to(end.x, end.y)
    }

    pen.stroke()
  })
}

// White dashes on a dark line, which show on wood and on wax alike.
pub fn paint_halos(halos: [List<Point>]) -> HTMLCanvasElement {
  pen = new_layer()

  // A traced line doubles back as it starts, and a sharp join would make a spike of that.
  pen.line_join = :round
  for halo in halos {
    pen.begin_path()
    trace_line(pen, halo)
    pen.close_path()
    pen.set_line_dash([])
    pen.stroke_style = "rgb(14 7 3 / 0.7)"
    pen.line_width = 7
    pen.stroke()

    // A whole number of dashes go round, so that the loop has no seam.
    dash_and_gap = length_of(halo) / (length_of(halo) / 19.0).ceil()
    pen.set_line_dash([0.58 * dash_and_gap, 0.42 * dash_and_gap])
    pen.stroke_style = "white"
    pen.line_width = 4
    pen.stroke()
  }

  pen.canvas
}

pub fn draw_hint(pen: Pen, hint: Str) {
  pen.font = "italic 34px Georgia, serif"
  pen.text_align = :center
  pen.fill_style = "#b9a68f"
  pen.fill_text(hint, board_center.x, board_center.y - 24.0)
}

// The threads of a stroke that isn't finished.
pub fn draw_soft_wax(pen: Pen, threads: [Thread]) {
  for thread in threads { sketch_rods(pen, thread_rods(thread), soft_wax) }
}

// The cuts of a stroke that isn't finished. They're painted with the bare board.
pub fn draw_fresh_cuts(pen: Pen, cuts: [Cut], board: HTMLCanvasElement) {
  if cuts.is_empty() { return }
  isolated(pen, () => {
    pen.stroke_style = pen.create_pattern(board, "no-repeat") else panic("the board is empty")
    for cut in cuts { stroke_line(pen, cut.points, slot_radius) }
  })
}

pub fn draw_cursor(pen: Pen, cursor: Point) {
  pen.stroke_style = "white"
  pen.line_width = 3
  trace_circle(pen, cursor, 20)
  pen.stroke()
}

pub fn label_cup(pen: Pen) {
  pen.font = "600 24px system-ui, sans-serif"
  pen.text_align = :center
  pen.line_join = :round
  pen.line_width = 8
  pen.stroke_style = cup_tones.dark
  pen.stroke_text("cup", board_center.x, 34)
  pen.fill_style = "white"
  pen.fill_text("cup", board_center.x, 34)
}
