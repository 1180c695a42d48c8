// The stroke in hand. The design doesn't change until `studio.finish_stroke` takes it.
import ./geometry { Point }
import ./toolbox
import ./wax/design { Design }
import ./wax/stroke { Change, Outcome, Refusal, Stroke }

var stroke: Stroke? = none

// Why the last stroke was too much for the design that's on the board, if it was.
pub var refusal: Refusal? = none

pub live is_pressed = @stroke is not none
live change = @stroke?.change(toolbox.style, toolbox.repeat) else Change {}

// Each part has a value of its own, so that a move of the hand redoes only what it has changed.
pub live laid = @change.laid
pub live cut = @change.cut
pub live lifted = @change.lifted
pub live mended = @change.mended

pub fn press(design: Design, point: Point) {
  @refusal = none
  @stroke = Stroke(toolbox.tool, design, point)
}

pub fn drag_to(design: Design, point: Point) {
  if edit @stroke is some(stroke) { stroke.drag_to(design, point) }
}

// Ends the stroke, if there is one, and says what it makes of the design.
pub fn raise(design: Design) -> Outcome? {
  if not @is_pressed { return none }
  outcome = @change.outcome(design)
  drop_stroke()
  if outcome is :refused(refusal) { @refusal = refusal }
  outcome
}

pub fn drop_stroke() { @stroke = none }

// A stroke and a refusal both belong to the design that they were made on.
pub fn start_afresh() {
  drop_stroke()
  @refusal = none
}
