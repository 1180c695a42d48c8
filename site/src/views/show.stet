// The casting on show, with a title that the visitor gives it.
import browser
import icons { Icon }
import ../art/pen { Pen, pen_of }
import ../art/showcase { draw_label, paint_showcase }
import ../foundry
import ../geometry { canvas_height, canvas_width }
import ../job { Job }

pub view ShowScene(job: Job) {
  var canvas_pen: Pen? = none
  var showcase = paint_showcase(job.design, job.casting.mold, job.casting.extras())

  live label = if job.title.is_blank() { "Untitled ornament" } else { "{job.title.trim()}" }
  live pieces = job.casting.count_pieces()
  live caption = "Bronze, lost-wax cast, in {@pieces.with_noun("piece", "pieces")}"

  task paint {
    restart on @canvas_pen, @label

    pen = @canvas_pen else return
    pen.draw_image(@showcase, 0, 0)
    draw_label(pen, @label, @caption)
  }

  <canvas
    id="showcase"
    width={canvas_width}
    height={canvas_height}
    role="img"
    aria-label="{@label}. {@caption}."
    on.mount={@canvas_pen = pen_of(element)}
  ></canvas>
}

fn save_picture() {
  picture =
    await document.element("canvas#showcase").blob("image/png") else panic("the canvas is empty")
  Files.download(File([picture], "my-bronze.png", type: "image/png"))
}

pub view ShowPanel(job: Job) {
  <div class="story">
    <h2>"Your ornament, in bronze"</h2>
    <p>
      "Every line of it was once a thread of wax. Look for the same coils, beads and twists on the "
      "castings of Benin: someone rolled each one by hand."
    </p>
  </div>
  <label>
    "Give it a title"
    <input
      maxlength="48"
      placeholder="Untitled ornament"
      value={job.title}
      on.input={foundry.set_title(value)}
    />
  </label>
  <button class="primary" on.click={await save_picture()}>
    <Icon name={icons.download}/>"Save a picture"
  </button>
  <div class="actions">
    <button on.click={foundry.go_to_clippers()}>
      <Icon name={icons.arrow_left}/>"Back to the clippers"
    </button>
    <button on.click={foundry.draw_another()}>
      <Icon name={icons.line_squiggle}/>"Draw another"
    </button>
  </div>
}
