// The animation of the casting, and the words that go with it.
import browser
import icons { Icon }
import ../art/film { Film }
import ../art/pen { Pen, pen_of }
import ../foundry
import ../geometry { canvas_height, canvas_width }
import ../job { Job }
import ../timeline { Step }

pub view PourScene(job: Job) {
  var canvas_pen: Pen? = none
  var film = Film(job.design, job.casting.mold)

  // Someone who has asked for less motion gets one still picture of each step.
  var is_still = Window.matches_media("(prefers-reduced-motion: reduce)")
  live progress = if @is_still { 0.6 } else { foundry.progress }

  task paint {
    restart on @canvas_pen, foundry.step, @progress

    if @canvas_pen is some(pen) { @film.draw(pen, foundry.step, @progress) }
  }

  <canvas
    width={canvas_width}
    height={canvas_height}
    role="img"
    aria-label="The mold, cut open to show what happens inside"
    on.mount={@canvas_pen = pen_of(element)}
  ></canvas>
}

pub view PourPanel() {
  <div class="story" aria-live="polite"><Story step={foundry.step}/></div>
  <div class="actions">
    <button on.click={foundry.return_to_wax()}>
      <Icon name={icons.arrow_left}/>"Back to the wax"
    </button>
    <button on.click={foundry.toggle_pause()}>
      if foundry.is_paused {
        <Icon name={icons.play}/> "Play"
      } else {
        <Icon name={icons.pause}/> "Pause"
      }
    </button>
    <button on.click={foundry.go_to_clippers()}><Icon name={icons.skip_forward}/>"Skip"</button>
  </div>
}

view Story(step: Step) {
  match step {
    :wax | :clay => {
      <h2>"Pack it in clay"</h2>
      <p>
        "Fine clay goes on first, to take the print of every thread, and coarser clay makes the "
        "mold strong. Only the tops of the cup and the vents are left bare. Here you see it cut "
        "open."
      </p>
    }
    :fire => {
      <h2>"Lose the wax"</h2>
      <p>
        "The dried mold is turned over a fire. The clay bakes hard and the wax runs out, leaving a "
        "passage wherever there was a thread."
      </p>
    }
    :pour => {
      <h2>"Pour the bronze"</h2>
      <p>
        "At over 1,000 °C, the metal runs down the feeds and fills each hollow from the bottom. It "
        "pushes the air up ahead of it, and out by the vents and the cup."
      </p>
    }
    :shatter | :clip => {
      <h2>"Break the mold"</h2>
      <p>
        "Once the metal has cooled, the clay is knocked away. The wax is gone and now so is the "
        "mold, so each casting is the only one of its kind."
      </p>
    }
  }
}
