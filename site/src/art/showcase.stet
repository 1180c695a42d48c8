// The finished casting, with a label like a museum's.
import browser
import ../geometry { Point, sheet_center, sheet_width }
import ../rules/casting { Extra }
import ../rules/mold { Mold }
import ../wax/thread { Thread }
import ./bronze { paint_cloth }
import ./pen { Pen, pen_of }
import ./relief { frame_around }
import ./rods { Rod, channel_rods, cup_rods, ornament_rods }
import ./sprite { Sprite }

const display_center = Point(sheet_center.x, 490)
const display_size = 860.0
const largest_scale = 1.8

pub fn paint_showcase(threads: [Thread], mold: Mold, extras: Set<Extra>) -> HTMLCanvasElement {
  var rods = ornament_rods(threads)
  for extra in extras {
    match extra {
      :cup => rods.append(cup_rods())
      :channel(number) => rods.append(channel_rods(mold.layout.channels[number]))
    }
  }

  cloth = paint_cloth()
  Sprite(fitted(rods), :bronze).draw(pen_of(cloth))
  cloth
}

// The rods are scaled before they're shaded, so that a small ornament stays sharp.
fn fitted(rods: [Rod]) -> List<Rod> {
  frame = frame_around(rods)
  (width, height) = (F64(frame.width), F64(frame.height))
  scale = min(display_size / max(width, height), largest_scale)
  middle = Point(F64(frame.left) + width / 2.0, F64(frame.top) + height / 2.0)
  rods.map(rod => Rod {
    from: placed(rod.from, middle, scale),
    to: placed(rod.to, middle, scale),
    radius: rod.radius * scale,
  })
}

fn placed(point: Point, middle: Point, scale: F64) -> Point {
  Point(
    display_center.x + (point.x - middle.x) * scale,
    display_center.y + (point.y - middle.y) * scale,
  )
}

pub fn draw_label(pen: Pen, title: Str, caption: Str) {
  pen.text_align = :center
  pen.fill_style = "#f3e7d3"
  pen.font = "italic 48px Georgia, 'Liberation Serif', serif"
  pen.fill_text(title, sheet_center.x, 1000, max_width: sheet_width - 120.0)
  pen.fill_style = "#a9b6c8"
  pen.font = "26px Georgia, 'Liberation Serif', serif"
  pen.fill_text(caption, sheet_center.x, 1048)
}
