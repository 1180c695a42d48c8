// The design that's on the board, and the stroke that's being added to it.
import storage
import extra/undo
import ./geometry { Point }
import ./job { mold_for }
import ./wax/border { Outline }
import ./wax/brush { Repeat }
import ./wax/design { Design, blank }
import ./wax/patterns { Pattern }
import ./wax/stroke { Change, Outcome, Refusal, Stroke, Tool, without }
import ./wax/thread { Style, is_near_board }

// How far outside the board a stroke may begin.
const rim_width = 30.0

live saved = storage.slot("design", Pattern.mudfish.design(), on.outside_change: forget_steps())

pub live design = @saved.value
pub live threads = @design.threads
var history = undo.History<Design>.new(max_steps: 100)

pub var tool = Tool.line
pub var style = Style.twisted
pub var repeat = Repeat.mirrored

// The design doesn't change until the hand is raised.
var stroke: Stroke? = none

// Why the last stroke was too much for the design that's on the board, if it was.
pub var refusal: Refusal? = none

pub live mold = mold_for(@design)
pub live can_undo = @history.can_undo()
pub live can_redo = @history.can_redo()
pub live is_pressed = @stroke is not none

live change = @stroke?.change(@style, @repeat) else Change {}

// These stay the same through most moves of the hand, so what's kept isn't worked out again.
live lifted = @change.lifted
live mended = @change.mended

// What the stroke leaves on the board, and what it adds.
pub live kept_threads = without(@threads, @lifted)
pub live kept_cuts = without(@design.cuts(), @mended)
pub live new_threads = @change.laid
pub live new_cuts = @change.cut

pub fn can_use(choice: Tool) -> Bool { choice != :pierce or @design.backing is not none }

pub fn choose_tool(choice: Tool) {
  cancel_stroke()
  @tool = choice
}

pub fn choose_style(choice: Style) { @style = choice }

pub fn choose_repeat(choice: Repeat) { @repeat = choice }

pub fn choose_backing(choice: Outline?) {
  catch_up()
  replace_design(@design.with_outline(choice))
}

pub fn press(point: Point) {
  finish_stroke()
  meant = @tool
  catch_up()

  // If another tab has taken the backing away, what was meant as a cut shouldn't lay a thread.
  if @tool != meant or not is_near_board(point, rim_width) { return }
  @refusal = none
  @stroke = Stroke(@tool, @design, point)
}

pub fn drag_to(point: Point) {
  on_board = @design
  if edit @stroke is some(stroke) { stroke.drag_to(on_board, point) }
}

// Returns what became of the stroke, or none if there wasn't one in hand.
pub fn finish_stroke() -> ignorable Outcome? {
  // A stroke that isn't taken loses nothing.
  claim result is some(:taken(_))
    or (identical(@saved.found, old @saved.found) and identical(@history, old @history))

  if not @is_pressed { return none }
  outcome = @change.outcome(@design)
  cancel_stroke()
  match outcome {
    :taken(next) => replace_design(next)
    :refused(refusal) => @refusal = refusal
    :cut_nothing => {}
  }

  outcome
}

pub fn cancel_stroke() { @stroke = none }

// A tab that was asleep may not have heard of another's save, and would write over it.
pub fn catch_up() {
  cancel_stroke()
  @saved.read_again()
}

pub fn replace_design(take replacement: Design) {
  catch_up()
  if replacement == @design { return }
  @history.record(@design)
  save(replacement)
}

fn save(next: Design) {
  @saved.set(next)
  follow_design()
}

fn follow_design() {
  @refusal = none
  if not can_use(@tool) { @tool = :line }
}

// Clears the board, unless another tab has put a different design on it.
pub fn clear_away(finished: Design) {
  catch_up()
  if @design == finished { replace_design(blank) }
}

pub fn undo_step() {
  // A stroke that isn't taken has gone already, and the one before it has to stay.
  if finish_stroke() is some(:cut_nothing | :refused(_)) { return }
  catch_up()
  var restored = copy @design
  if @history.undo(edit restored) { save(restored) }
}

pub fn redo_step() {
  if @is_pressed { return }
  catch_up()
  var restored = copy @design
  if @history.redo(edit restored) { save(restored) }
}

// Another tab has changed the design, and an Undo here would erase its work.
fn forget_steps() {
  cancel_stroke()
  @history.clear()
  follow_design()
}
