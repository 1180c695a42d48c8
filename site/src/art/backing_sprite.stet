// Paints a backing. It's flat and can cover the whole board, so the canvas cuts it out and bevels
// it, which is far quicker than shading each pixel as a thread's are.
import browser
import ../geometry { Point }
import ../wax/backing { slot_radius }
import ../wax/board { board_center, board_radius }
import ./backing_shape { BackingShape }
import ./material { Material, Spot }
import ./pen { Pen, faded, new_layer, stroke_line, stroke_rods, trace_circle }
import ./relief { Frame, frame_around }
import ./sprite { Sprite }

// The surface has only broad dents, so a small picture of it is stretched this many times.
const surface_scale = 5

const edge_width = 2.0

// The color of an edge that faces the lamp, and of one that faces away.
table edge_colors(material: Material) -> (Str, Str) {
  :wax    => ("#d9b06a", "#6b4419")
  :bronze => ("#c4964a", "#24150a")
  :hollow => ("#0e0706", "#4a2416")
}

// Lays a picture of threads on their backing, if they have one.
pub fn backed(threads: Sprite, backing: BackingShape?, material: Material) -> Sprite {
  shape = backing else return threads
  pen = new_layer()
  backing_sprite_of(shape, material).draw(pen)
  threads.draw(pen)
  Sprite.at(pen.canvas, Point(0, 0))
}

pub fn backing_sprite_of(shape: BackingShape, material: Material) -> Sprite {
  placed_backing_sprite_of(shape, material, frame_around(shape.spread + shape.necks), _ => {})
}

// `place` moves and scales the pen before the shape is cut, so that a small one stays sharp.
// `frame` is round where that puts it.
pub fn placed_backing_sprite_of(
  shape: BackingShape,
  material: Material,
  frame: Frame,
  place: fn(Pen),
) -> Sprite {
  (width, height) = (F64(frame.width), F64(frame.height))
  stencil = new_layer(width: width, height: height)
  stencil.translate(-frame.left, -frame.top)
  place(stencil)
  cut_out(stencil, shape)

  // The surface is trimmed by the shape, shifted each way, and an edge's color fills what that
  // bares.
  pen = new_layer(width: width, height: height)
  draw_surface(pen, frame, material)
  (light, dark) = edge_colors(material)
  for (color, shift) in [(light, edge_width), (dark, -edge_width)] {
    pen.global_composite_operation = :destination_in
    pen.draw_image(stencil.canvas, shift, shift)
    pen.global_composite_operation = :destination_over
    pen.fill_style = color
    pen.fill_rect(0, 0, width, height)
  }

  pen.global_composite_operation = :destination_in
  pen.draw_image(stencil.canvas, 0, 0)

  // A backing is thin, so it has a short, sharp shadow. A blur this large would hold up each
  // stroke.
  if material != :hollow {
    pen.global_composite_operation = :destination_over
    for drop in [3, 6] {
      faded(pen, 0.25, () => pen.draw_image(stencil.canvas, drop * 2 / 3, drop))
    }
  }

  Sprite.at(pen.canvas, Point(F64(frame.left), F64(frame.top)))
}

fn cut_out(pen: Pen, shape: BackingShape) {
  trace_circle(pen, board_center, board_radius)
  pen.clip()
  stroke_line(pen, shape.area.string, shape.area.reach)
  pen.fill()
  pen.global_composite_operation = :destination_out
  for cut in shape.cuts { stroke_line(pen, cut.points, slot_radius) }
  stroke_rods(pen, shape.cracks, "black")
  pen.global_composite_operation = :destination_in
  stroke_rods(pen, shape.spread, "black")
  pen.global_composite_operation = :source_over
  stroke_rods(pen, shape.necks, "black")
}

// The dents go by their place on the canvas, so they stay put while the backing grows.
fn draw_surface(pen: Pen, frame: Frame, material: Material) {
  (width, height) = (frame.width / surface_scale + 1, frame.height / surface_scale + 1)
  var pixels = List.filled(4 * width * height, u8(0))
  for at in 0..width * height {
    x = F64(frame.left) / F64(surface_scale) + F64(at % width)
    y = F64(frame.top) / F64(surface_scale) + F64(at / width)

    // Crossed waves that wander look like the marks of a thumb.
    across = (0.47 * x + 0.13 * y + 1.9 * (0.21 * y - 0.06 * x).sin()).sin()
    down = (0.41 * y - 0.17 * x + 2.1 * (0.23 * x + 0.05 * y).sin()).sin()
    spot = Spot { x: 0.08 * across, y: 0.08 * down, z: 1, crevice: 0.3, mottle: across * down }
    material.flat_color_at(spot).put(edit pixels, at, 1)
  }

  small = new_layer(width: F64(width), height: F64(height))
  small.put_image_data(ImageData(Uint8ClampedArray(pixels), width), 0, 0)
  pen.draw_image(small.canvas, 0, 0, width * surface_scale, height * surface_scale)
}
