// The crucible, the glowing bronze in the mold, and the air that it pushes out.
import browser
import math { tau }
import ../geometry { Point, canvas_center, canvas_height, canvas_width, center_of }
import ../rules/grid { Cell, columns, row_of, rows }
import ../rules/mold { Mold }
import ../timeline { ease, ramp }
import ./fire { draw_glow }
import ./heat { Heat }
import ./pen { Pen, faded, new_layer, scatter, stroke_rods, trace_circle }
import ./rods { Rod }
import ./sprite { Sprite }

const lip = Point(canvas_center.x, -120)

// On a backing, the threads would be lost in one even glow. So `threads` shows faintly through it.
pub type Molten {
  heat: Heat,
  outlets: List<Cell>,
  threads: Sprite?,
  cells: Pen,
  haze: Pen,
  metal: Pen,
}

pub fn Molten.new(mold: Mold, threads: Sprite?) -> Molten {
  Molten {
    heat: Heat(mold),
    outlets: mold.layout.channels
      .filter_map(channel => channel.route.last())
      .filter(cell => row_of(cell) == 0),
    threads,
    cells: new_layer(width: F64(columns), height: F64(rows)),
    haze: new_haze_layer(),
    metal: new_layer(),
  }
}

// What's drawn just to the left of this layer leaves only its blurred shadow there. Some browsers
// have no other way to blur on a canvas.
fn new_haze_layer() -> Pen {
  pen = new_layer(width: F64(columns), height: F64(rows))
  pen.shadow_color = "#ff8420"
  pen.shadow_blur = 5
  pen.shadow_offset_x = columns
  pen
}

// The mold fills as `time` goes from 0 to 1. The crucible tips a little before, and leaves after.
pub fn Molten.draw(self, pen: Pen, hollows: Sprite, time: F64) {
  @draw_metal(pen, hollows, time)
  for outlet in @outlets {
    if @heat.arrival_at(outlet) is some(full) {
      strength = ramp(time, 0, 0.05) - ramp(time, full, full + 0.05)
      faded(pen, strength, () => draw_puffs(pen, outlet, time))
    }
  }

  draw_crucible(pen, time)
  draw_stream(pen, time)
}

// The cells give the color, and the hollows cut it to a smooth outline.
pub fn Molten.draw_metal(self, pen: Pen, hollows: Sprite, time: F64) {
  @cells.put_image_data(ImageData(Uint8ClampedArray(@heat.pixels(time)), columns), 0, 0)
  @metal.clear_rect(0, 0, canvas_width, canvas_height)
  @metal.global_composite_operation = :source_over
  @metal.draw_image(@cells.canvas, 0, 0, canvas_width, canvas_height)
  @metal.global_composite_operation = :destination_in
  hollows.draw(@metal)
  @metal.global_composite_operation = :source_atop
  if @threads is some(threads) { faded(@metal, 0.4, () => threads.draw(@metal)) }

  @haze.clear_rect(0, 0, columns, rows)
  @haze.draw_image(@cells.canvas, -columns, 0)
  faded(pen, 0.22, () => {
    pen.global_composite_operation = :lighter
    pen.draw_image(@haze.canvas, 0, 0, canvas_width, canvas_height)
  })

  pen.draw_image(@metal.canvas, 0, 0)
}

fn draw_puffs(pen: Pen, outlet: Cell, time: F64) {
  for puff in 0..9 {
    age = (time * 6.0 + F64(puff) / 9.0).floor_mod(1.0)
    place = Point(center_of(outlet).x + 60.0 * age * (scatter(puff, outlet) - 0.5), -150.0 * age)
    draw_glow(pen, place, 10.0 + 34.0 * age, "190 232 236", 0.55 * (1.0 - age))
  }
}

// The crucible is drawn with its lip at the origin, since that's what it tips about.
fn draw_crucible(pen: Pen, time: F64) {
  nearness = ease(time, -0.2, -0.1) - ease(time, 1.04, 1.14)
  tilt = ease(time, -0.13, -0.02) - ease(time, 0.98, 1.08)
  faded(pen, nearness, () => {
    pen.translate(lip.x + 160.0 * (1.0 - nearness), lip.y - 40.0 * (1.0 - tilt))
    pen.rotate(-tilt * (0.55 + 0.25 * time))
    stroke_rods(pen, [Rod { from: Point(100, 62), to: Point(250, 110), radius: 7 }], "#4b433e")
    draw_pot(pen)
    stroke_rods(pen, [Rod { from: Point(7, 58), to: Point(143, 58), radius: 7 }], "#352f2b")
  })
}

fn draw_pot(pen: Pen) {
  wall = pen.create_linear_gradient(0, 0, 30, 150)
  wall.add_color_stop(0, "#f07a22")
  wall.add_color_stop(0.4, "#96341a")
  wall.add_color_stop(1, "#40221a")
  pen.fill_style = wall
  pen.fill(Path2D("M 0 0 C 10 60 5 140 75 140 S 145 60 148 0 Z"))
  pen.begin_path()
  pen.ellipse(73, 0, 72, 13, 0, 0, tau)
  pen.fill_style = "#ffe58a"
  pen.fill()
  pen.stroke_style = "#f59a30"
  pen.line_width = 6
  pen.stroke()
}

fn draw_stream(pen: Pen, time: F64) {
  if time <= -0.03 or time >= 1.02 { return }
  cup = Point(lip.x, 8)
  (tail, head) = (lip.toward(cup, ramp(time, 0.99, 1.02)), lip.toward(cup, ramp(time, -0.03, 0)))
  stream = [Rod { from: tail, to: head, radius: 7.0 + 0.6 * (time * 110.0).sin() }]
  stroke_rods(pen, stream, "#ffab2e")
  stroke_rods(pen, stream, "#fff6c4", share: 0.55)
  if time > 0.0 { draw_sparks(pen, time) }
}

fn draw_sparks(pen: Pen, time: F64) {
  draw_glow(pen, Point(lip.x, 0), 170, "255 190 80", 0.35)
  pen.fill_style = "#ffe9a0"
  for spark in 0..16 {
    age = (time * 9.0 + scatter(spark, 1)).floor_mod(1.0)
    height = (120.0 + 240.0 * scatter(spark, 2)) * age * (1.0 - age)
    trace_circle(
      pen,
      Point(lip.x + 280.0 * (scatter(spark, 3) - 0.5) * age, -height),
      3.2 * (1.0 - age),
    )
    pen.fill()
  }
}
