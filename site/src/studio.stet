// The design that's on the board, and the stroke that's being added to it.
import storage
import extra/undo
import ./geometry { Point, spaced }
import ./job { mold_for }
import ./wax/border { Outline }
import ./wax/brush { Brush, Repeat, Shape }
import ./wax/design { Design, blank }
import ./wax/limit { after_stroke }
import ./wax/patterns { Pattern }
import ./wax/thread { Style, Thread, is_near_board }

// How far outside the board a stroke may begin.
const rim_width = 30.0
const lifting_reach = 8.0

pub table Tool | label: Str | shape: Shape? | hint: Str {
  line         | "Line"     | :line         | "Drag on the board to lay a thread of wax."
  ring         | "Ring"     | :ring         | "Drag outward from the middle of a ring."
  coil         | "Coil"     | :coil         | "Drag outward from the middle of a coil."
  pierce       | "Pierce"   | none          | "Drag to cut the backing, or tap to punch a hole."
  lift         | "Lift"     | none          | "Touch a thread to lift it, or a cut to mend it."
}

pub table Refusal | message: Str {
  wax             | "That’s more wax than the board can hold. Lift a thread, or draw a shorter one."
  cutting         | "That’s more cutting than the board can hold. Lift something, or make a shorter cut."
}

live saved = storage.slot("design", Pattern.mudfish.design(), on.outside_change: forget_steps())

pub live design = @saved.value
pub live threads = @design.threads
var history = undo.History<Design>.new(max_steps: 100)

pub var tool = Tool.line
pub var style = Style.twisted
pub var repeat = Repeat.mirrored

// Where the hand has been since it was pressed. The design doesn't change until it's raised.
var path: List<Point> = []
var lifted = Set<Int>()
var touched_cuts = Set<Int>()

// Why the last stroke was too much for the design that's on the board, if it was.
pub var refusal: Refusal? = none

pub live mold = mold_for(@design)
pub live can_undo = @history.can_undo()
pub live can_redo = @history.can_redo()
pub live is_pressed = not @path.is_empty()

// What the stroke leaves on the board, and what it adds.
pub live kept_threads = without(@threads, @lifted)

// Lift mends cuts only if it has touched no thread.
pub live kept_cuts = without(@design.cuts(), if @lifted.is_empty() { @touched_cuts } else { Set() })

pub live new_threads =
  @tool.shape.map(shape => Brush { shape, style: @style, repeat: @repeat }.threads(@path)) else []

pub live new_cuts = if @tool == :pierce { Brush { repeat: @repeat }.cuts(@path) } else { [] }

fn without<T: Copy>(all: [T], positions: Set<Int>) -> List<T> {
  var kept = List<T>()
  for i, item in all {
    if not positions.has(i) { kept.push(item) }
  }

  kept
}

pub fn can_use(choice: Tool) -> Bool { choice != :pierce or @design.backing is not none }

pub fn choose_tool(choice: Tool) {
  cancel_stroke()
  @tool = choice
}

pub fn choose_style(choice: Style) { @style = choice }

pub fn choose_repeat(choice: Repeat) { @repeat = choice }

pub fn choose_backing(choice: Outline?) {
  catch_up()
  replace_design(@design.with_outline(choice))
}

pub fn press(point: Point) {
  finish_stroke()
  meant = @tool
  catch_up()

  // If another tab has taken the backing away, what was meant as a cut shouldn't lay a thread.
  if @tool != meant or not is_near_board(point, rim_width) { return }
  @refusal = none
  @path = [point]
  drag_to(point)
}

pub fn drag_to(point: Point) {
  last = @path.last() else return
  if @tool == :lift { lift_along(spaced([last, point], lifting_reach)) }
  @path.push(point)
}

fn lift_along(points: [Point]) {
  for i, thread in @threads {
    if not @lifted.has(i) and points.any(point => thread.is_near(point, lifting_reach)) {
      @lifted.add(i)
    }
  }

  for i, cut in @design.cuts() {
    if not @touched_cuts.has(i) and points.any(point => cut.is_near(point, lifting_reach)) {
      @touched_cuts.add(i)
    }
  }
}

pub fn finish_stroke() {
  if not @is_pressed { return }
  if is_cutting_nothing() { return cancel_stroke() }
  kept = @design.with_parts(@kept_threads, @kept_cuts)
  if after_stroke(kept, @new_threads, @new_cuts) is some(next) {
    replace_design(next)
  } else {
    refuse_stroke()
  }
}

fn is_cutting_nothing() -> Bool { @tool == :pierce and not @design.is_pierced_by(@new_cuts) }

fn refuse_stroke() {
  // A refused stroke loses nothing.
  claim identical(@saved.found, old @saved.found) and identical(@history, old @history)

  cancel_stroke()
  @refusal = if @tool == :pierce { :cutting } else { :wax }
}

pub fn cancel_stroke() {
  @path = []
  @lifted = Set()
  @touched_cuts = Set()
}

// A tab that was asleep may not have heard of another's save, and would write over it.
pub fn catch_up() {
  cancel_stroke()
  @saved.read_again()
}

pub fn replace_design(take replacement: Design) {
  catch_up()
  if replacement == @design { return }
  @history.record(@design)
  save(replacement)
}

fn save(next: Design) {
  @saved.set(next)
  follow_design()
}

fn follow_design() {
  @refusal = none
  if not can_use(@tool) { @tool = :line }
}

// Clears the board, unless another tab has put a different design on it.
pub fn clear_away(finished: Design) {
  catch_up()
  if @design == finished { replace_design(blank) }
}

pub fn undo_step() {
  if @is_pressed {
    // A stroke that leaves no step has gone already, and the one before it has to stay.
    if is_cutting_nothing() { return cancel_stroke() }
    finish_stroke()
    if @refusal is not none { return }
  }

  catch_up()
  var restored = copy @design
  if @history.undo(edit restored) { save(restored) }
}

pub fn redo_step() {
  if @is_pressed { return }
  catch_up()
  var restored = copy @design
  if @history.redo(edit restored) { save(restored) }
}

// Another tab has changed the design, and an Undo here would erase its work.
fn forget_steps() {
  cancel_stroke()
  @history.clear()
  follow_design()
}
