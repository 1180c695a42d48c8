// The canvas on which the wax is drawn.
import browser
import ../art/pen { Pen, pen_of }
import ../art/rods { thread_rods }
import ../art/sprite { Sprite }
import ../art/workbench { draw_channels, paint_board }
import ../geometry { sheet_height, sheet_width }
import ../studio

pub view Board() {
  var screen: Pen? = none
  var board = paint_board()

  task paint {
    restart on @screen, studio.threads

    pen = @screen else return
    pen.clear_rect(0, 0, sheet_width, sheet_height)
    pen.draw_image(@board, 0, 0)
    draw_channels(pen, studio.mold.layout.channels)
    Sprite(studio.threads.flat_map(thread_rods), :wax).draw(pen)
  }

  <canvas
    width={sheet_width}
    height={sheet_height}
    aria-label="Wax board"
    on.mount={@screen = pen_of(element)}
  ></canvas>
}
