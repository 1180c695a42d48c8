// The cold casting, on a cloth. Each part has its own picture, so that it can fall by itself.
import browser
import math { tau }
import ../geometry { canvas_center, canvas_height, canvas_width }
import ../rules/extras { Extra, extras_of }
import ../rules/mold { Mold }
import ../wax/design { Design }
import ./backing_shape { backing_shape_of }
import ./backing_sprite { backed }
import ./pen { Pen, isolated, new_layer, scatter, stroke_rods, trace_circle, tumble }
import ./rods { extra_rods, ornament_rods, rods_along }
import ./sprite { Sprite }
import ./targets { Target, ring_radius, ring_width }

// The casting is drawn a little small, so that there's cloth all round it.
pub const bronze_scale = 0.92

const aimed_ring_radius = 20.0
const ring_dashes = 8.0

pub type Bronze { ornament: Sprite, extras: Map<Extra, Sprite> }

pub fn Bronze.new(design: Design, mold: Mold) -> Bronze {
  // They're drawn in this order, so each channel's end is hidden by what it joins.
  extras =
    Map.of(extras_of(mold).reversed(), extra => (extra, Sprite(extra_rods(mold, extra), :bronze)))
  threads = Sprite(ornament_rods(design.threads), :bronze)
  Bronze { ornament: backed(threads, backing_shape_of(design), :bronze), extras }
}

pub fn Bronze.draw(self, pen: Pen, is_on: fn(Extra) -> Bool) {
  for extra, sprite in @extras {
    if is_on(extra) { sprite.draw(pen) }
  }

  @ornament.draw(pen)
}

pub fn Bronze.draw_scrap(self, pen: Pen, extra: Extra, fallen: F64) {
  sprite = @extras.get(extra) else panic("the scrap is from another casting")
  isolated(pen, () => {
    tumble(
      pen,
      sprite.center(),
      fallen,
      if sprite.center().x < canvas_center.x { -0.8 } else { 0.8 },
    )
    sprite.draw(pen)
  })
}

// Rings the extra, which may be too short to see, and lights it up if the clippers are on it.
pub fn draw_target(pen: Pen, target: Target, is_aimed_at: Bool) {
  if is_aimed_at and target.lit_line is some(line) {
    stroke_rods(pen, rods_along(line, 3), target.tones.light)
  }

  trace_circle(pen, target.middle, if is_aimed_at { aimed_ring_radius } else { ring_radius })
  pen.stroke_style = "rgb(0 0 0 / 0.5)"
  pen.line_width = ring_width
  pen.stroke()
  pen.stroke_style = if is_aimed_at { target.tones.light } else { target.tones.body }
  pen.line_width = ring_width / 2.0
  pen.stroke()
}

// Marks where an extra was. It's faint, so as not to spoil the ornament, until the clippers are on
// it.
pub fn draw_dashed_ring(pen: Pen, target: Target, is_aimed_at: Bool) {
  radius = if is_aimed_at { aimed_ring_radius } else { ring_radius }
  dash_and_gap = tau * radius / ring_dashes
  isolated(pen, () => {
    pen.global_alpha = if is_aimed_at { 1.0 } else { 0.7 }
    pen.stroke_style = if is_aimed_at { target.tones.light } else { target.tones.body }
    pen.line_width = if is_aimed_at { ring_width / 2.0 } else { 3.0 }
    pen.line_cap = :butt
    pen.set_line_dash([0.55 * dash_and_gap, 0.45 * dash_and_gap])
    trace_circle(pen, target.middle, radius)
    pen.stroke()
  })
}

// Indigo cloth under a spotlight.
pub fn paint_cloth() -> HTMLCanvasElement {
  pen = new_layer()
  light = pen.create_radial_gradient(440, 440, 40, 500, 540, 780)
  light.add_color_stop(0, "#27405e")
  light.add_color_stop(1, "#0a111e")
  pen.fill_style = light
  pen.fill_rect(0, 0, canvas_width, canvas_height)
  for yarn in 0..280 {
    pen.fill_style = "rgb(0 0 0 / {0.04 + 0.1 * scatter(yarn, 1)})"
    pen.fill_rect(0, 4 * yarn, canvas_width, 2)
    pen.fill_rect(4 * yarn, 0, 2, canvas_height)
  }

  pen.canvas
}
