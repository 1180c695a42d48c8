// The casting on its cloth, and the controls for clipping it.
import browser
import icons { Icon }
import ../art/bronze { Bronze, bronze_scale, draw_dashed_ring, draw_target, paint_cloth }
import ../art/pen { Pen, isolated, pen_of, pivot }
import ../art/targets { extra_at, targets_of }
import ../bench
import ../foundry
import ../geometry { Point, canvas_center, canvas_height, canvas_width }
import ../job { Job }
import ../rules/advice { advice_for }
import ../rules/extras { extras_of }
import ./pointer { point_of }

const keys = "The left and right keys pick a ring, dashed or not. Space clips or puts back."

pub view ClippingScene(job: Job, has_refused: Bool) {
  var canvas_pen: Pen? = none
  var cloth = paint_cloth()
  var bronze = Bronze(job.design, job.casting.mold)
  var clippers: Point? = none

  // A press that began somewhere else clips nothing, even if it ends here.
  var pressed_pointers = Set<Int>()

  live targets = targets_of(job.casting.mold)
  live aimed_at = if @clippers is some(point) {
    extra_at(@targets, bench.extras, point)
  } else {
    none
  }

  task paint {
    restart on @canvas_pen, @aimed_at, bench.extras, bench.scraps

    pen = @canvas_pen else return
    pen.draw_image(@cloth, 0, 0)
    isolated(pen, () => {
      pivot(pen, canvas_center, scale: bronze_scale)
      @bronze.draw(pen, extra => bench.extras.has(extra))
      for target in @targets {
        if not bench.extras.has(target.extra) {
          draw_dashed_ring(pen, target, @aimed_at == target.extra)
        }
      }

      for target in @targets {
        if bench.extras.has(target.extra) { draw_target(pen, target, @aimed_at == target.extra) }
      }

      for extra, fallen in bench.scraps { @bronze.draw_scrap(pen, extra, fallen) }
    })
  }

  fn aim(event: PointerEvent) {
    @clippers = canvas_center.toward(point_of(event), 1.0 / bronze_scale)
  }

  fn aim_at_next(direction: Int) {
    current = @targets.find_where(target => @aimed_at == target.extra)
    next = current.map(at => (at + direction).floor_mod(@targets.size)) else 0
    @clippers = @targets[next].middle
  }

  fn clip_or_put_back() {
    if @aimed_at is some(extra) {
      if bench.extras.has(extra) { bench.clip(Set.of([extra])) } else { bench.put_back_one(extra) }
    }

    @clippers = none
  }

  fn release(event: PointerEvent) {
    was_pressed_here = @pressed_pointers.swap_remove(event.id)
    if not was_pressed_here or event.button != 0 { return }
    aim(event)
    clip_or_put_back()
  }

  <div class="notices low">
    <div class="refusal" role="alert">
      if has_refused { <p>"Nothing would hold it. Put its feed back first."</p> }
    </div>
  </div>
  <canvas
    class.aimed={@aimed_at is not none}
    width={canvas_width}
    height={canvas_height}
    tabindex="0"
    role="application"
    aria-label="Bronze casting. {keys}"
    on.keydown.left.prevent={aim_at_next(-1)}
    on.keydown.right.prevent={aim_at_next(1)}
    on.keydown.space.prevent={clip_or_put_back()}
    on.mount={@canvas_pen = pen_of(element)}
    on.pointermove={aim(event)}
    on.pointerleave={@clippers = none}
    on.pointerdown={@pressed_pointers.add(event.id)}
    on.pointercancel={@pressed_pointers.swap_remove(event.id)}
    on.pointerup={release(event)}
  ></canvas>
  <p class="keys">{keys}</p>
}

pub view ClippingPanel(job: Job) {
  live pieces = job.casting.count_pieces()
  live feeds = bench.extras.count(extra => extra.is_a(:feed, job.casting.mold))
  live vents = bench.extras.count(extra => extra.is_a(:vent, job.casting.mold))
  live is_untouched = bench.extras.size == extras_of(job.casting.mold).size

  <div class="story">
    <h2>"Clip off the extras"</h2>
    <p>
      "The cup and the channels filled with bronze too. Touch a ringed one to clip it off. "
      "Touch a dashed ring to put one back. The clippers can’t cut anything that you drew."
    </p>
  </div>
  <ul class="findings" aria-live="polite">
    <li class="feed">
      <strong>{@feeds.with_noun("feed", "feeds")}</strong><span>"still on"</span>
    </li>
    <li class="vent">
      <strong>{@vents.with_noun("vent", "vents")}</strong><span>"still on"</span>
    </li>
    <li class="pieces">
      <strong>{@pieces.with_noun("piece", "pieces")}</strong>
      <span>
        if @pieces == 1 {
          "Your ornament holds together."
        } else {
          "To keep them together, {advice_for(job.casting).words}, or join them in wax."
        }
      </span>
    </li>
  </ul>
  <div class="actions">
    <button on.click={foundry.return_to_wax()}>
      <Icon name={icons.arrow_left}/>"Back to the wax"
    </button>
    <button disabled={@is_untouched} on.click={bench.put_back_all()}>
      <Icon name={icons.undo_2}/>"Put back"
    </button>
    <button disabled={bench.extras.is_empty()} on.click={bench.clip_all()}>
      <Icon name={icons.scissors}/>"Clip all"
    </button>
  </div>
  <button class="primary" on.click={foundry.put_on_show()}>
    <Icon name={icons.landmark}/>"Put it on show"
  </button>
}
