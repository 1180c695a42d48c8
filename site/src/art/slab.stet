// Paints a backing. It's flat and can cover the whole board, so the canvas cuts it out and bevels
// it, which is far quicker than shading each pixel as a thread's are.
import browser
import ../geometry { Point, sheet_height, sheet_width }
import ../wax/backing { slot_radius }
import ../wax/thread { board_center, board_radius }
import ./material { Material, Spot }
import ./pen { Pen, isolated, new_layer, stroke_line, stroke_rods, trace_circle }
import ./plate { Plate }
import ./sprite { Sprite }

// The surface has only broad dents, so a small picture of it is stretched over the sheet.
const surface_width = 200
const surface_height = 224

// The color of an edge that faces the lamp, and of one that faces away.
table edge_colors(material: Material) -> (Str, Str) {
  :wax    => ("#efcb85", "#5c3813")
  :bronze => ("#f0c878", "#160c05")
  :hollow => ("#0e0706", "#4a2416")
}

// Lays a picture of threads on their backing, if they have one.
pub fn backed(threads: Sprite, plate: Plate?, material: Material) -> Sprite {
  shape = plate else return threads
  slab_of(shape, material).with_on_top(threads)
}

pub fn slab_of(plate: Plate, material: Material) -> Sprite {
  placed_slab_of(plate, material, _ => {})
}

// `place` moves and scales the pen before the shape is cut, so that a small one stays sharp.
pub fn placed_slab_of(plate: Plate, material: Material, place: fn(Pen)) -> Sprite {
  pen = new_layer()
  isolated(pen, () => {
    place(pen)
    cut_out(pen, plate)
  })

  isolated(pen, () => {
    pen.global_composite_operation = :source_in
    pen.draw_image(paint_surface(material), 0, 0, sheet_width, sheet_height)
  })

  bevel(pen, material)
  Sprite.of(pen.canvas, Point(0, 0), material)
}

fn cut_out(pen: Pen, plate: Plate) {
  trace_circle(pen, board_center, board_radius)
  pen.clip()
  stroke_line(pen, plate.border.string, plate.border.reach)
  pen.fill()
  pen.global_composite_operation = :destination_out
  for cut in plate.cuts { stroke_line(pen, cut.points, slot_radius) }
  stroke_rods(pen, plate.cracks, "black")
  pen.global_composite_operation = :destination_in
  stroke_rods(pen, plate.spread, "black")
  pen.global_composite_operation = :source_over
  stroke_rods(pen, plate.necks, "black")
}

// All that's round the shape casts a light and a dark shadow onto it. It's drawn off to the left,
// so that only the shadows land.
fn bevel(pen: Pen, material: Material) {
  around = new_layer()
  around.fill_rect(0, 0, sheet_width, sheet_height)
  around.global_composite_operation = :destination_out
  around.draw_image(pen.canvas, 0, 0)

  (light, dark) = edge_colors(material)
  pen.global_composite_operation = :source_atop
  pen.shadow_blur = 3
  for (color, side) in [(dark, -1.0), (light, 1.0)] {
    pen.shadow_color = color
    pen.shadow_offset_x = sheet_width + 2.0 * side
    pen.shadow_offset_y = 2.0 * side
    pen.draw_image(around.canvas, -sheet_width, 0)
  }
}

fn paint_surface(material: Material) -> HTMLCanvasElement {
  var pixels = List.filled(4 * surface_width * surface_height, u8(0))
  for at in 0..surface_width * surface_height {
    (x, y) = (F64(at % surface_width), F64(at / surface_width))

    // Crossed waves that wander look like the marks of a thumb.
    across = (0.47 * x + 0.13 * y + 1.9 * (0.21 * y - 0.06 * x).sin()).sin()
    down = (0.41 * y - 0.17 * x + 2.1 * (0.23 * x + 0.05 * y).sin()).sin()
    spot = Spot { x: 0.08 * across, y: 0.08 * down, z: 1, crevice: 0.3, mottle: across * down }
    material.flat_color_at(spot).put(edit pixels, at, 1)
  }

  pen = new_layer(width: F64(surface_width), height: F64(surface_height))
  pen.put_image_data(ImageData(Uint8ClampedArray(pixels), surface_width), 0, 0)
  pen.canvas
}
