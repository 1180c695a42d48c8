// Which screen is showing, and every move from one to another.
import ./hand
import ./job { Job }
import ./studio
import ./timeline { Step, step_at, total_seconds }
import ./wax/design { Design }

// A hidden tab gets no frames, and shouldn't miss the pour.
const longest_frame_ms = 250.0

// The board keeps the last job for Back to the bronze. At the clippers, `has_refused` is whether
// the last change that was asked for was refused.
pub type Screen =
  | board(last: Job?)
  | pour(job: Job)
  | clippers(job: Job, has_refused: Bool)
  | show(job: Job)

pub var screen: Screen = :board(none)

// The pour's clock is apart from the screen, since it changes in every frame.
var seconds = 0.0
pub var is_paused = false

pub live progress = step_at(@seconds).1

pub live step: Step = match @screen {
  :board(_) => :wax
  :pour(_) => step_at(@seconds).0
  :clippers(_, _) | :show(_) => :clip
}

pub live can_return_to_bronze = @screen is :board(some(last)) and last.design == studio.design

pub fn cast() {
  // Another finger may still be on the board.
  hand.drop_stroke()
  @screen = :pour(Job(studio.design))
  @seconds = 0.0
  @is_paused = false
}

pub fn toggle_pause() { @is_paused = not @is_paused }

task play {
  run while @screen is :pour(_) and not @is_paused

  var last_frame = await Window.next_frame()
  while @seconds < total_seconds {
    now = await Window.next_frame()
    @seconds += min(now - last_frame, longest_frame_ms) / 1000.0
    last_frame = now
  }

  go_to_clippers()
}

pub fn go_to_clippers() {
  if @screen is :pour(job) | :show(job) { @screen = :clippers(job, false) }
}

// Changes the casting that's at the clippers. `change` returns false if it's refused.
pub fn change_casting(change: fn(edit Job) -> Bool) {
  :clippers(before, _) = @screen else return

  // If `change` edited the screen in place, `bench.extras` would be worked out again for each scrap
  // that then falls.
  var job = copy before
  is_done = change(edit job)
  @screen = :clippers(job, not is_done)
}

pub fn put_on_show() {
  if @screen is :clippers(job, _) { @screen = :show(job) }
}

pub fn set_title(words: Str) {
  if edit @screen is :show(job) { job.title = words }
}

// A pour that's left before it ends is forgotten.
pub fn return_to_wax() {
  @screen = :board(if @screen is :clippers(job, _) { job } else { none })
  studio.catch_up()
}

pub fn return_to_bronze() {
  hand.drop_stroke()
  studio.catch_up()
  bring_back(studio.design)
}

fn bring_back(design: Design) {
  // The job comes back just as it was left, and only for its own design.
  claim if old @screen is :board(some(last)) and last.design == design {
    identical(@screen, :clippers(last, false))
  } else {
    identical(@screen, old @screen)
  }

  if @screen is :board(some(last)) and last.design == design { @screen = :clippers(last, false) }
}

pub fn draw_another() {
  if @screen is :show(job) { studio.clear_away(job.design) }
  studio.choose_tool(:line)
  @screen = :board(none)
}
