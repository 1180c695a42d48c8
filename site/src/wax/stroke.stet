// A stroke of the hand, and what it does to a design.
import ../geometry { Point, spaced }
import ./backing { Cut }
import ./brush { Brush, Repeat, Shape }
import ./design { Design }
import ./limit { after_stroke }
import ./thread { Style, Thread }

const lifting_reach = 8.0

pub table Tool | label: Str | hint: Str {
  line         | "Line"     | "Drag on the board to lay a thread of wax."
  ring         | "Ring"     | "Drag outward from the middle of a ring."
  coil         | "Coil"     | "Drag outward from the middle of a coil."
  pierce       | "Pierce"   | "Drag to cut the backing, or tap to punch a hole."
  lift         | "Lift"     | "Touch a thread to lift it, or a cut to mend it."
}

// A path is where the hand has been since it was pressed. Lift keeps just where the hand is now,
// and the positions in the design of the threads and the cuts that it has touched.
pub type Stroke =
  | laying(shape: Shape, path: List<Point>)
  | piercing(path: List<Point>)
  | lifting(hand: Point, threads: Set<Int>, cuts: Set<Int>)

pub fn Stroke.new(tool: Tool, design: Design, start: Point) -> Stroke {
  var stroke: Stroke = match tool {
    :line => :laying(:line, [start])
    :ring => :laying(:ring, [start])
    :coil => :laying(:coil, [start])
    :pierce => :piercing([start])
    :lift => :lifting(start, Set(), Set())
  }

  stroke.drag_to(design, start)
  stroke
}

pub fn Stroke.drag_to(edit self, design: Design, point: Point) {
  match edit self {
    :laying(_, path) | :piercing(path) => path.push(point)
    :lifting(hand, threads, cuts) => {
      passed = spaced([hand, point], lifting_reach)
      add_touched(edit threads, design.threads, passed, Thread.is_near)
      add_touched(edit cuts, design.cuts(), passed, Cut.is_near)
      hand = point
    }
  }
}

fn add_touched<T>(
  edit touched: Set<Int>,
  all: [T],
  passed: [Point],
  is_near: fn(T, Point, F64) -> Bool,
) {
  for i, item in all {
    if not touched.has(i) and passed.any(point => is_near(item, point, lifting_reach)) {
      touched.add(i)
    }
  }
}

// What a stroke adds to a design, and the positions of what it takes away.
pub data Change {
  laid: List<Thread> = [],
  cut: List<Cut> = [],
  lifted: Set<Int> = Set(),
  mended: Set<Int> = Set(),
}

// The style and the repeat aren't part of the stroke, since another finger can change them midway.
pub fn Stroke.change(self, style: Style, repeat: Repeat) -> Change {
  match self {
    :laying(shape, path) => Change { laid: Brush { shape, style, repeat }.threads(path) }
    :piercing(path) => Change { cut: Brush { repeat }.cuts(path) }

    // Lift mends cuts only if it has touched no thread.
    :lifting(_, threads, cuts) if threads.is_empty() => Change { mended: cuts }
    :lifting(_, threads, _) => Change { lifted: threads }
  }
}

pub table Refusal | message: Str {
  wax             | "That’s more wax than the board can hold. Lift a thread, or draw a shorter one."
  cutting         | "That’s more cutting than the board can hold. Lift something, or make a shorter cut."
}

// What becomes of a stroke when it ends. One that's taken gives the design that it leaves.
pub type Outcome = taken(Design) | cut_nothing | refused(Refusal)

pub fn Change.outcome(self, design: Design) -> Outcome {
  is_cutting = not @cut.is_empty()
  if is_cutting and not design.is_pierced_by(@cut) { return :cut_nothing }
  kept = design.with_parts(without(design.threads, @lifted), without(design.cuts(), @mended))
  match after_stroke(kept, @laid, @cut) {
    some(next) => :taken(next)
    none => :refused(if is_cutting { :cutting } else { :wax })
  }
}

pub fn without<T: Copy>(all: [T], positions: Set<Int>) -> List<T> {
  var kept = List<T>()
  for i, item in all {
    if not positions.has(i) { kept.push(item) }
  }

  kept
}
