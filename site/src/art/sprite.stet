// A shaded picture that's made once and then drawn many times.
import browser
import ../geometry { Point }
import ./material { Material }
import ./pen { Pen, new_layer }
import ./relief { shade }
import ./rods { Rod }

const shadow_margin = 30.0

pub type Sprite { canvas: HTMLCanvasElement, corner: Point }

pub fn Sprite.new(rods: [Rod], material: Material) -> Sprite {
  picture = shade(rods, material)
  (width, height) = (F64(picture.frame.width), F64(picture.frame.height))
  bare = new_layer(width: width, height: height)
  bare.put_image_data(ImageData(Uint8ClampedArray(picture.pixels), width), 0, 0)
  Sprite.of(bare.canvas, Point(F64(picture.frame.left), F64(picture.frame.top)), material)
}

// Gives a shadow to a picture whose top left corner is at `corner`.
pub fn Sprite.of(bare: HTMLCanvasElement, corner: Point, material: Material) -> Sprite {
  (width, height) = (F64(bare.width), F64(bare.height))
  pen = new_layer(width: width + 2.0 * shadow_margin, height: height + 2.0 * shadow_margin)
  if material != :hollow { add_shadow(pen) }
  pen.draw_image(bare, shadow_margin, shadow_margin)
  Sprite { canvas: pen.canvas, corner: Point(corner.x - shadow_margin, corner.y - shadow_margin) }
}

fn add_shadow(pen: Pen) {
  pen.shadow_color = "rgb(0 0 0 / 0.65)"
  pen.shadow_blur = 11
  pen.shadow_offset_x = 4
  pen.shadow_offset_y = 7
}

pub fn Sprite.draw(self, pen: Pen) { pen.draw_image(@canvas, @corner.x, @corner.y) }

pub fn Sprite.center(self) -> Point {
  Point(@corner.x + F64(@canvas.width) / 2.0, @corner.y + F64(@canvas.height) / 2.0)
}

// One picture of both, which is as large as this one.
pub fn Sprite.with_on_top(self, top: Sprite) -> Sprite {
  pen = new_layer(width: F64(@canvas.width), height: F64(@canvas.height))
  pen.translate(-@corner.x, -@corner.y)
  @draw(pen)
  top.draw(pen)
  Sprite { canvas: pen.canvas, corner: @corner }
}
