// The casting on show, with a title that the visitor gives it.
import browser
import icons { Icon }
import ../art/pen { Pen, pen_of }
import ../art/showcase { draw_label, paint_showcase }
import ../bench
import ../geometry { sheet_height, sheet_width }
import ../job { Job }
import ../studio

pub view ShowScene(job: Job) {
  var screen: Pen? = none
  var showcase = paint_showcase(job.design, job.casting.mold, bench.extras)

  live label = if job.title.is_blank() { "Untitled ornament" } else { "{job.title.trim()}" }
  live pieces = job.casting.count_pieces()
  live caption = "Bronze, lost-wax cast, in {@pieces.with_noun("piece", "pieces")}"

  task paint {
    restart on @screen, @label

    pen = @screen else return
    pen.draw_image(@showcase, 0, 0)
    draw_label(pen, @label, @caption)
  }

  <canvas
    id="showcase"
    width={sheet_width}
    height={sheet_height}
    role="img"
    aria-label="{@label}. {@caption}."
    on.mount={@screen = pen_of(element)}
  ></canvas>
}

fn save_picture() {
  picture =
    await document.element("canvas#showcase").blob("image/png") else panic("the canvas is empty")
  Files.download(File([picture], "my-bronze.png", type: "image/png"))
}

fn draw_another(job: Job) {
  studio.clear_away(job.design)
  studio.choose_tool(:line)
  bench.clear()
}

pub view ShowPanel(job: Job) {
  <div class="story">
    <h2>"Your ornament, in bronze"</h2>
    <p>
      "Every line of it was once a thread of wax. Look for the same coils, beads and twists on the "
      "castings of Benin: someone rolled each one by hand."
    </p>
  </div>
  <label>
    "Give it a title"
    <input
      maxlength="48"
      placeholder="Untitled ornament"
      value={job.title}
      on.input={bench.set_title(value)}
    />
  </label>
  <button class="primary" on.click={await save_picture()}>
    <Icon name={icons.download}/>"Save a picture"
  </button>
  <div class="actions">
    <button on.click={bench.set_on_show(false)}>
      <Icon name={icons.arrow_left}/>"Back to the clippers"
    </button>
    <button on.click={draw_another(job)}><Icon name={icons.line_squiggle}/>"Draw another"</button>
  </div>
}
