// Shades a heap of rods. It finds how high they stand at each pixel, and lights the slopes.
import ./material { Material, Spot }
import ./rods { Rod }

// How far away a pixel looks, to tell whether it's in a fold.
const crevice_reach = 3

// A rectangle of whole pixels on the canvas.
pub data Frame { left: Int, top: Int, width: Int, height: Int }

// The pixels have four bytes each: red, green, blue and opacity.
pub data Picture { frame: Frame, pixels: List<u8> }

// `cover` is the share of each pixel that's under a rod, which keeps the edges smooth.
type Relief { frame: Frame, heights: List<F32>, cover: List<F32> }

pub fn shade(rods: [Rod], material: Material) -> Picture {
  frame = frame_around(rods)
  area = frame.width * frame.height
  var relief = Relief {
    frame,
    heights: List.filled(area, F32(0)),
    cover: List.filled(area, F32(0)),
  }

  for rod in rods { relief.raise(rod) }

  var pixels = List.filled(4 * area, u8(0))
  for at, cover in relief.cover {
    if cover > 0.0 {
      material.color_at(relief.spot(at)).put(edit pixels, at, F64(cover))
    }
  }

  Picture { frame, pixels }
}

// The frame has a margin, so that any pixel of a rod can look at its neighbors.
pub fn frame_around(rods: [Rod]) -> Frame {
  margin = (rods.map(rod => rod.radius).max() else 0.0) + F64(crevice_reach + 2)
  (left, right) = span(rods.flat_map(rod => [rod.from.x, rod.to.x]), margin)
  (top, bottom) = span(rods.flat_map(rod => [rod.from.y, rod.to.y]), margin)
  Frame { left, top, width: right - left, height: bottom - top }
}

fn span(places: [F64], margin: F64) -> (Int, Int) {
  low = (places.min() else 0.0) - margin
  high = (places.max() else 0.0) + margin
  (low.floor().to_int_clamped(), high.ceil().to_int_clamped())
}

// This runs for millions of pixels in a crowded design, so it works in plain numbers and squares.
fn Relief.raise(edit self, rod: Rod) {
  edge = rod.radius + 0.5
  (left, right) = span([rod.from.x, rod.to.x], edge)
  (top, bottom) = span([rod.from.y, rod.to.y], edge)
  (run_x, run_y) = (rod.to.x - rod.from.x, rod.to.y - rod.from.y)
  per_length = 1.0 / max(run_x * run_x + run_y * run_y, 0.000001)
  for y in top..bottom {
    dy = F64(y) + 0.5 - rod.from.y
    row_start = (y - @frame.top) * @frame.width - @frame.left
    for x in left..right {
      dx = F64(x) + 0.5 - rod.from.x
      along = ((dx * run_x + dy * run_y) * per_length).clamp(0.0, 1.0)
      off_x = dx - along * run_x
      off_y = dy - along * run_y
      height_squared = edge * edge - off_x * off_x - off_y * off_y
      standing = F64(@heights[row_start + x])
      if height_squared <= standing * standing { continue }
      @heights[row_start + x] = F32(height_squared.sqrt())
      @cover[row_start + x] = F32(min(height_squared / (2.0 * rod.radius), 1.0))
    }
  }
}

fn Relief.spot(self, at: Int) -> Spot {
  row = @frame.width
  (x, y) = (F64(@frame.left + at % row), F64(@frame.top + at / row))

  // Wax that's rolled by hand is never quite even.
  ripple = (x * 0.19 + 2.0 * (y * 0.11).sin()).sin() * (y * 0.23 + x * 0.05).sin()
  slope_x = F64(@heights[at - 1] - @heights[at + 1]) / 2.0 + 0.07 * ripple
  slope_y = F64(@heights[at - row] - @heights[at + row]) / 2.0 + 0.07 * ripple
  length = (slope_x * slope_x + slope_y * slope_y + 1.0).sqrt()
  Spot {
    x: slope_x / length,
    y: slope_y / length,
    z: 1.0 / length,
    crevice: @crevice(at),
    mottle: ripple,
  }
}

fn Relief.crevice(self, at: Int) -> F64 {
  down = crevice_reach * @frame.width
  level = @heights[at - crevice_reach] + @heights[at + crevice_reach]
  upright = @heights[at - down] + @heights[at + down]
  (F64(max(level, upright) / 2.0 - @heights[at]) * 0.8).clamp(0.0, 1.0)
}
