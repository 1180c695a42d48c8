// The animation from wax to bronze. Each frame depends only on its step and that step's progress.
import browser
import math { pi }
import ../geometry { Point, canvas_center, canvas_height, canvas_width }
import ../rules/extras { extras_of }
import ../rules/mold { Mold }
import ../timeline { Step, ease, ramp }
import ../wax/design { Design }
import ./backing_shape { backing_shape_of }
import ./backing_sprite { backed }
import ./bronze { Bronze, bronze_scale, paint_cloth }
import ./clay { draw_packing, draw_shards, paint_mold }
import ./fire { draw_drips, draw_flames }
import ./molten { Molten }
import ./pen { Pen, faded, isolated, new_layer, pivot }
import ./rods { extra_rods, ornament_rods }
import ./sprite { Sprite }
import ./wax_board { draw_channels, paint_board }

// The mold is drawn smaller than the board, to leave room for the crucible.
const mold_scale = 0.8

pub type Film {
  board: HTMLCanvasElement,
  wax: HTMLCanvasElement,
  wet_mold: HTMLCanvasElement,
  fired_mold: HTMLCanvasElement,
  dim_mold: HTMLCanvasElement,
  hollows: Sprite,
  molten: Molten,
  bronze: Bronze,
  cloth: HTMLCanvasElement,
}

pub fn Film.new(design: Design, mold: Mold) -> Film {
  ornament = ornament_rods(design.threads)
  backing = backing_shape_of(design)
  wax = new_layer()
  draw_channels(wax, mold.layout.channels)
  threads = Sprite(ornament, :wax)
  backed(threads, backing, :wax).draw(wax)
  passages = ornament + extras_of(mold).flat_map(extra => extra_rods(mold, extra))
  Film {
    board: paint_board(),
    wax: wax.canvas,
    wet_mold: paint_mold(:wet),
    fired_mold: paint_mold(:fired),
    dim_mold: paint_mold(:dim),
    hollows: backed(Sprite(passages, :hollow), backing, :hollow),
    molten: Molten(mold, if backing is none { none } else { threads }),
    bronze: Bronze(design, mold),
    cloth: paint_cloth(),
  }
}

pub fn Film.draw(self, pen: Pen, step: Step, progress: F64) {
  pen.clear_rect(0, 0, canvas_width, canvas_height)
  isolated(pen, () => {
    match step {
      :wax | :clay => @draw_clay(pen, progress)
      :fire => @draw_firing(pen, progress)
      :pour => @draw_pour(pen, progress)
      :shatter | :clip => @draw_breaking(pen, progress)
    }
  })
}

fn step_back(pen: Pen, share: F64) {
  pivot(pen, Point(canvas_center.x, canvas_height), scale: 1.0 - (1.0 - mold_scale) * share)
}

fn Film.draw_clay(self, pen: Pen, progress: F64) {
  step_back(pen, ease(progress, 0, 0.3))
  pen.draw_image(@board, 0, 0)
  draw_packing(pen, @wet_mold, ramp(progress, 0.05, 0.95))
  pen.draw_image(@wax, 0, 0)
}

fn Film.draw_firing(self, pen: Pen, progress: F64) {
  seconds = progress * Step.fire.seconds
  angle = pi * (ease(progress, 0, 0.22) + ease(progress, 0.78, 1))
  drained = ramp(progress, 0.26, 0.74)
  isolated(pen, () => {
    // The mold shrinks as it turns over, so that its corners stay on the canvas.
    pivot(pen, canvas_center, scale: 1.0 - 0.15 * angle.sin().abs(), angle: angle)
    step_back(pen, 1)
    pen.draw_image(@wet_mold, 0, 0)
    faded(pen, drained, () => pen.draw_image(@fired_mold, 0, 0))
    @hollows.draw(pen)
    if 0.0 < drained < 1.0 { draw_drips(pen, seconds) }
    pen.begin_path()
    pen.rect(0, 0, canvas_width, canvas_height * (1.0 - drained))
    pen.clip()
    pen.draw_image(@wax, 0, 0)
  })

  draw_flames(pen, seconds, ease(progress, 0.1, 0.25) - ease(progress, 0.75, 0.9))
}

// The step has time before and after the filling, for the crucible to come and go.
fn filling_time(progress: F64) -> F64 { 1.35 * progress - 0.2 }

fn Film.draw_pour(self, pen: Pen, progress: F64) {
  step_back(pen, 1)
  pen.draw_image(@fired_mold, 0, 0)

  // The clay darkens, so that the glow stands out.
  faded(pen, ease(progress, 0.05, 0.3), () => pen.draw_image(@dim_mold, 0, 0))
  @hollows.draw(pen)
  @molten.draw(pen, @hollows, filling_time(progress))
}

fn Film.draw_breaking(self, pen: Pen, progress: F64) {
  nearness = ease(progress, 0.75, 1)
  faded(pen, ease(progress, 0.4, 0.9), () => pen.draw_image(@cloth, 0, 0))
  pivot(pen, canvas_center, scale: 1.0 - (1.0 - bronze_scale) * nearness)
  step_back(pen, 1.0 - nearness)
  draw_shards(pen, @dim_mold, ramp(progress, 0.3, 0.95))
  @bronze.draw(pen, _ => true)
  glow = 1.0 - ease(progress, 0, 0.35)
  faded(pen, glow, () => @molten.draw_metal(pen, @hollows, filling_time(1) + 5.0 * progress))
}
