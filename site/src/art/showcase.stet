// The finished casting, with a label like a museum's.
import browser
import ../geometry { Point, canvas_center, canvas_width }
import ../rules/extras { Extra }
import ../rules/mold { Mold }
import ../wax/design { Design }
import ./backing_shape { backing_shape_of }
import ./backing_sprite { placed_backing_sprite_of }
import ./bronze { paint_cloth }
import ./pen { Pen, pen_of }
import ./relief { frame_around }
import ./rods { Rod, extra_rods, ornament_rods }
import ./sprite { Sprite }

const display_center = Point(canvas_center.x, 490)
const display_size = 860.0
const largest_scale = 1.8

pub fn paint_showcase(design: Design, mold: Mold, extras: Set<Extra>) -> HTMLCanvasElement {
  rods = ornament_rods(design.threads) + extras.keys().flat_map(extra => extra_rods(mold, extra))
  backing = backing_shape_of(design)
  fit = fit_of(rods + (backing?.spread else []))
  cloth = paint_cloth()
  if backing is some(shape) {
    frame = frame_around((shape.spread + shape.necks).map(rod => fit.rod(rod)))
    placed_backing_sprite_of(shape, :bronze, frame, pen => fit.move(pen)).draw(pen_of(cloth))
  }

  Sprite(rods.map(rod => fit.rod(rod)), :bronze).draw(pen_of(cloth))
  cloth
}

// The casting is scaled before it's shaded, so that a small ornament stays sharp.
type Fit { middle: Point, scale: F64 }

fn fit_of(rods: [Rod]) -> Fit {
  frame = frame_around(rods)
  (width, height) = (F64(frame.width), F64(frame.height))
  Fit {
    middle: Point(F64(frame.left) + width / 2.0, F64(frame.top) + height / 2.0),
    scale: min(display_size / max(width, height), largest_scale),
  }
}

fn Fit.rod(self, rod: Rod) -> Rod {
  Rod { from: @point(rod.from), to: @point(rod.to), radius: rod.radius * @scale }
}

fn Fit.point(self, point: Point) -> Point {
  Point(
    display_center.x + (point.x - @middle.x) * @scale,
    display_center.y + (point.y - @middle.y) * @scale,
  )
}

fn Fit.move(self, pen: Pen) {
  origin = @point(Point(0, 0))
  pen.translate(origin.x, origin.y)
  pen.scale(@scale, @scale)
}

pub fn draw_label(pen: Pen, title: Str, caption: Str) {
  pen.text_align = :center
  pen.fill_style = "#f3e7d3"
  pen.font = "italic 48px Georgia, 'Liberation Serif', serif"
  pen.fill_text(title, canvas_center.x, 1000, max_width: canvas_width - 120.0)
  pen.fill_style = "#a9b6c8"
  pen.font = "26px Georgia, 'Liberation Serif', serif"
  pen.fill_text(caption, canvas_center.x, 1048)
}
