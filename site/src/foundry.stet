// What becomes of a design once it leaves the board.
import ./bench
import ./hand
import ./job { Job }
import ./studio
import ./timeline { Step, step_at, total_seconds }
import ./wax/design { Design }

// A hidden tab gets no frames, and shouldn't miss the pour.
const longest_frame_ms = 250.0

pub var is_paused = false
var seconds = 0.0

pub live step = if bench.job is none { Step.wax } else { step_at(@seconds).0 }
pub live progress = step_at(@seconds).1
pub live can_return_to_bronze = bench.has_shelved(studio.design)

pub fn begin(design: Design) {
  bench.start_on(Job(design))
  @seconds = 0.0
  @is_paused = false
}

pub fn toggle_pause() { @is_paused = not @is_paused }

pub fn skip_to_bronze() { @seconds = total_seconds }

pub fn return_to_wax() {
  if @step == :clip { bench.shelve() } else { bench.clear() }
  studio.catch_up()
}

pub fn return_to_bronze() {
  hand.drop_stroke()
  studio.catch_up()
  bench.unshelve(studio.design)
  skip_to_bronze()
}

task play {
  run while @step.seconds > 0.0 and not @is_paused

  var last_frame = await Window.next_frame()
  loop {
    now = await Window.next_frame()
    @seconds += min(now - last_frame, longest_frame_ms) / 1000.0
    last_frame = now
  }
}
