// The canvas on which the wax is drawn.
import browser
import ../art/pen { Pen, pen_of }
import ../art/rods { thread_rods }
import ../art/sprite { Sprite }
import ../art/workbench { draw_channels, draw_guides, draw_hint, draw_soft_wax, paint_board }
import ../geometry { sheet_height, sheet_width }
import ../studio
import ./pointer { point_of }

pub view Board() {
  var screen: Pen? = none
  var board = paint_board()
  var wax: Sprite? = none

  // Only the pointer that began a stroke can go on with it, so a resting palm draws nothing.
  var drawing_pointer: Int? = none

  task shade_wax {
    restart on studio.kept_threads

    @wax = Sprite(studio.kept_threads.flat_map(thread_rods), :wax)
  }

  task paint {
    restart on @screen, @wax, studio.new_threads, studio.repeat, studio.tool

    pen = @screen else return
    pen.clear_rect(0, 0, sheet_width, sheet_height)
    pen.draw_image(@board, 0, 0)
    draw_guides(pen, studio.repeat)
    if studio.threads.is_empty() and studio.new_threads.is_empty() {
      draw_hint(pen, studio.tool.hint)
    }

    draw_channels(pen, studio.mold.layout.channels)
    if @wax is some(wax) { wax.draw(pen) }
    draw_soft_wax(pen, studio.new_threads)
  }

  fn press(event: PointerEvent) {
    if event.button != 0 or (studio.is_pressed and @drawing_pointer is not none) { return }
    @drawing_pointer = event.id
    studio.press(point_of(event))
  }

  fn release(event: PointerEvent, keeps_stroke: Bool) {
    if @drawing_pointer != event.id { return }
    @drawing_pointer = none
    if keeps_stroke { studio.finish_stroke() } else { studio.cancel_stroke() }
  }

  <canvas
    class="workable"
    width={sheet_width}
    height={sheet_height}
    aria-label="Wax board"
    on.mount={@screen = pen_of(element)}
    on.pointerdown={press(event)}
    on.pointermove={if @drawing_pointer == event.id { studio.drag_to(point_of(event)) }}
    on.pointerup={release(event, true)}
    on.pointercancel={release(event, false)}
  ></canvas>
}
