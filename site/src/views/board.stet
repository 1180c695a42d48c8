// The canvas on which the wax is drawn.
import browser
import ../art/backing_shape { backing_shape_of }
import ../art/halo { halo_of }
import ../art/pen { Pen, pen_of }
import ../art/rods { ornament_rods }
import ../art/sprite { Sprite }
import ../art/wax_board {
  draw_channels, draw_cursor, draw_fresh_cuts, draw_guides, draw_hint, draw_soft_wax, label_cup,
  paint_board, paint_halos, with_backing,
}
import ../geometry { Point, canvas_height, canvas_width }
import ../hand
import ../rules/loose { loose_pieces }
import ../studio
import ../toolbox
import ../wax/board { board_center, onto_board }
import ../wax/stroke { without }
import ./pointer { point_of }

const cursor_step = 24.0
const fine_cursor_step = 2.0
const keys = "The arrow keys move the brush, finely with Shift. Space starts or ends a stroke."

pub view Board() {
  var canvas_pen: Pen? = none
  var board = paint_board()
  var backed_board: HTMLCanvasElement? = none
  var wax: Sprite? = none
  var halo_layer: HTMLCanvasElement? = none

  // Only the pointer that began a stroke can go on with it, so a resting palm draws nothing.
  var drawing_pointer: Int? = none

  // The keyboard's place on the board, which only shows once a key has been used.
  var cursor: Point? = none

  live kept_threads = without(studio.threads, hand.lifted)
  live halos = loose_pieces(studio.mold.drawn).flat_map(halo_of)

  // A cut closes as soon as Lift touches it, but the backing keeps its outline until the stroke
  // ends.
  live mended = studio.design.with_parts(studio.threads, without(studio.design.cuts(), hand.mended))
  live backing_shape = backing_shape_of(@mended)
  live has_dropped_out =
    @mended.backing is not none and not @mended.threads.is_empty() and @backing_shape is none

  task lay_backing {
    restart on @backing_shape

    @backed_board = @backing_shape.map(shape => with_backing(@board, shape))
  }

  task shade_wax {
    restart on @kept_threads

    @wax = Sprite(ornament_rods(@kept_threads), :wax)
  }

  task lay_halos {
    restart on @halos

    @halo_layer = if @halos.is_empty() { none } else { paint_halos(@halos) }
  }

  task paint {
    restart on @canvas_pen,
      @backed_board,
      @wax,
      @halo_layer,
      @cursor,
      studio.threads,
      hand.laid,
      hand.cut,
      toolbox.repeat,
      toolbox.tool

    pen = @canvas_pen else return
    pen.clear_rect(0, 0, canvas_width, canvas_height)
    pen.draw_image(@backed_board else @board, 0, 0)
    draw_fresh_cuts(pen, hand.cut, @board)
    draw_guides(pen, toolbox.repeat)
    if studio.threads.is_empty() and hand.laid.is_empty() { draw_hint(pen, toolbox.tool.hint) }

    draw_channels(pen, studio.mold.layout.channels)
    label_cup(pen)
    if @wax is some(wax) { wax.draw(pen) }
    if @halo_layer is some(layer) { pen.draw_image(layer, 0, 0) }
    draw_soft_wax(pen, hand.laid)
    if @cursor is some(cursor) { draw_cursor(pen, cursor) }
  }

  fn press(event: PointerEvent) {
    if event.button != 0 or (hand.is_pressed and @drawing_pointer is not none) { return }
    @drawing_pointer = event.id
    @cursor = none
    studio.begin_stroke(point_of(event))
  }

  fn release(event: PointerEvent, keeps_stroke: Bool) {
    if @drawing_pointer != event.id { return }
    @drawing_pointer = none
    if keeps_stroke { studio.finish_stroke() } else { hand.drop_stroke() }
  }

  fn move_cursor(right: F64, down: F64) {
    from = @cursor else board_center
    to = onto_board(Point(from.x + right, from.y + down))
    @cursor = to
    hand.drag_to(studio.design, to)
  }

  fn press_or_raise() {
    point = @cursor else board_center
    @cursor = point
    if hand.is_pressed { studio.finish_stroke() } else { studio.begin_stroke(point) }
  }

  fn use_key(event: KeyEvent) {
    if @drawing_pointer is not none and event.key != "Escape" { return }
    step = if event.shift { fine_cursor_step } else { cursor_step }
    match event.key {
      "ArrowLeft" => move_cursor(-step, 0)
      "ArrowRight" => move_cursor(step, 0)
      "ArrowUp" => move_cursor(0, -step)
      "ArrowDown" => move_cursor(0, step)
      " " | "Enter" => if not event.repeat { press_or_raise() }
      "Escape" => hand.drop_stroke()
      else => return
    }

    event.prevent_default()
  }

  fn put_cursor_away() {
    if @cursor.take() is not none { studio.finish_stroke() }
  }

  <div class="notices">
    <div role="status">
      if @has_dropped_out {
        <p>"The backing has dropped out. Lay a thread on it, or mend a cut."</p>
      }
    </div>
    <div class="refusal" role="alert">
      if hand.refusal is some(refusal) { <p>{refusal.message}</p> }
    </div>
  </div>
  <canvas
    class="workable"
    width={canvas_width}
    height={canvas_height}
    tabindex="0"
    role="application"
    aria-label="Wax board. {keys}"
    on.keydown={use_key(event)}
    on.blur={put_cursor_away()}
    on.mount={@canvas_pen = pen_of(element)}
    on.pointerdown={press(event)}
    on.pointermove={
      if @drawing_pointer == event.id { hand.drag_to(studio.design, point_of(event)) }
    }
    on.pointerup={release(event, true)}
    on.pointercancel={release(event, false)}
  ></canvas>
  <p class="keys">{keys}</p>
}
