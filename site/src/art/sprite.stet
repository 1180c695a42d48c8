// A shaded picture that's made once and then drawn many times.
import browser
import ../geometry { Point }
import ./material { Material }
import ./pen { Pen, new_layer }
import ./relief { shade }
import ./rods { Rod }

const shadow_margin = 30.0

pub type Sprite { canvas: HTMLCanvasElement, corner: Point }

pub fn Sprite.new(rods: [Rod], material: Material) -> Sprite {
  picture = shade(rods, material)
  (width, height) = (F64(picture.frame.width), F64(picture.frame.height))
  bare = new_layer(width: width, height: height)
  bare.put_image_data(ImageData(Uint8ClampedArray(picture.pixels), width), 0, 0)

  pen = new_layer(width: width + 2.0 * shadow_margin, height: height + 2.0 * shadow_margin)
  if material != :hollow { add_shadow(pen) }
  pen.draw_image(bare.canvas, shadow_margin, shadow_margin)
  corner = Point(F64(picture.frame.left) - shadow_margin, F64(picture.frame.top) - shadow_margin)
  Sprite { canvas: pen.canvas, corner }
}

fn add_shadow(pen: Pen) {
  pen.shadow_color = "rgb(0 0 0 / 0.65)"
  pen.shadow_blur = 11
  pen.shadow_offset_x = 4
  pen.shadow_offset_y = 7
}

pub fn Sprite.at(canvas: HTMLCanvasElement, corner: Point) -> Sprite { Sprite { canvas, corner } }

pub fn Sprite.draw(self, pen: Pen) { pen.draw_image(@canvas, @corner.x, @corner.y) }

pub fn Sprite.center(self) -> Point {
  Point(@corner.x + F64(@canvas.width) / 2.0, @corner.y + F64(@canvas.height) / 2.0)
}
