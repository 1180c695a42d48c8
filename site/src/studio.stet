// The design that's on the board, and every change to it. It's saved in the browser, where the
// other tabs share it.
import storage
import extra/undo
import ./geometry { Point }
import ./hand
import ./job { mold_for }
import ./toolbox
import ./wax/board { is_near_board }
import ./wax/design { Design, blank }
import ./wax/outline { Outline }
import ./wax/patterns { Pattern }
import ./wax/stroke { Outcome, Tool }

// How far outside the board a stroke may begin.
const rim_width = 30.0

live saved = storage.slot("design", Pattern.mudfish.design(), on.outside_change: forget_steps())
var history = undo.History<Design>.new(max_steps: 100)

pub live design = @saved.value
pub live threads = @design.threads
pub live mold = mold_for(@design)
pub live can_undo = @history.can_undo()
pub live can_redo = @history.can_redo()

// A tab that was asleep may not have heard of another's save, and would write over it.
pub fn catch_up() { @saved.read_again() }

pub fn can_use(tool: Tool) -> Bool { tool != :pierce or @design.backing is not none }

pub fn choose_tool(choice: Tool) {
  hand.drop_stroke()
  toolbox.take_up(choice)
}

pub fn choose_backing(choice: Outline?) {
  catch_up()
  replace_design(@design.with_outline(choice))
}

pub fn begin_stroke(point: Point) {
  finish_stroke()
  meant = toolbox.tool
  catch_up()

  // If another tab has taken the backing away, what was meant as a cut shouldn't lay a thread.
  if toolbox.tool == meant and is_near_board(point, rim_width) { hand.press(@design, point) }
}

// Returns what became of the stroke, or none if there wasn't one in hand.
pub fn finish_stroke() -> ignorable Outcome? {
  // A stroke that isn't taken loses nothing.
  claim result is some(:taken(_))
    or (identical(@saved.found, old @saved.found) and identical(@history, old @history))

  outcome = hand.raise(@design)
  if outcome is some(:taken(next)) { replace_design(next) }
  outcome
}

pub fn replace_design(take replacement: Design) {
  hand.drop_stroke()
  catch_up()
  if replacement == @design { return }
  @history.record(@design)
  save(replacement)
}

// Clears the board, unless another tab has put a different design on it.
pub fn clear_away(finished: Design) {
  catch_up()
  if @design == finished { replace_design(blank) }
}

pub fn undo_step() {
  // A stroke that isn't taken has gone already, and the one before it has to stay.
  if finish_stroke() is some(:cut_nothing | :refused(_)) { return }
  catch_up()
  var restored = copy @design
  if @history.undo(edit restored) { save(restored) }
}

pub fn redo_step() {
  if hand.is_pressed { return }
  catch_up()
  var restored = copy @design
  if @history.redo(edit restored) { save(restored) }
}

fn save(next: Design) {
  @saved.set(next)
  follow_design()
}

// Another tab has changed the design, and an Undo here would erase its work.
fn forget_steps() {
  @history.clear()
  follow_design()
}

fn follow_design() {
  hand.start_afresh()
  if not can_use(toolbox.tool) { toolbox.take_up(:line) }
}
