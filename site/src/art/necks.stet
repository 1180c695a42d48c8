// Threads that are within a cell of each other may be joined in the mold. Necks of wax show that.
import ../geometry { Point, center_of, segments }
import ../rules/flood { Marks, no_marks }
import ../rules/grid { Cell, cell_count, neighbors }
import ../wax/thread { Thread }
import ./rods { Rod, core_radius }
import ../wax/cells { visit_cells_around }

// This is over half a cell, so that a row of necks makes one seam.
const neck_radius = 4.5

// Where a cell of wax meets the core of its thread. `depth` is how far inside the thread it lies.
type Root { point: Point, core: F64, depth: F64 }

// A neck for every two cells of wax that touch, unless their cores clearly overlap.
pub fn neck_rods(threads: [Thread]) -> List<Rod> {
  roots = find_roots(threads)
  var necks = List<Rod>()
  for cell, root in roots {
    here = root else continue
    for next in neighbors(cell) {
      there = roots[next] else continue
      if next > cell and here.point.distance_to(there.point) > here.core + there.core - 1.0 {
        necks.push(Rod { from: here.point, to: there.point, radius: neck_radius })
      }
    }
  }

  necks
}

// A thread in a slot may be near enough to its side to be joined to it in the mold. It gets one
// neck, and only if nothing else joins the two, since more would make the slot ragged.
pub fn backing_necks(threads: [Thread], backing: Marks) -> List<Rod> {
  roots = find_roots(threads)
  var necks = List<Rod>(), seen: Marks = no_marks()
  for start, root in roots {
    if root is none or seen[start] { continue }

    // A gap is crossed only once there's nowhere left to go without one.
    var pending: List<Cell> = [start], gaps = List<(Cell, Rod)>()
    loop {
      while pending.pop() is some(cell) {
        if seen[cell] { continue }
        seen[cell] = true
        for next in neighbors(cell) {
          if seen[next] or not (backing[next] or roots[next] is not none) { continue }
          match neck_between(cell, next, roots, backing) {
            some(neck) => gaps.push((next, neck))
            none => pending.push(next)
          }
        }
      }

      gaps.retain(((beyond, _)) => not seen[beyond])
      (beyond, neck) = gaps.min_by(((_, rod)) => rod.from.distance_to(rod.to)) else break
      necks.push(neck)
      pending.push(beyond)
    }
  }

  necks
}

// Two cells need none if both have backing, or both have a thread.
fn neck_between(a: Cell, b: Cell, roots: [Root?], backing: Marks) -> Rod? {
  if backing[a] and backing[b] { return none }
  match (roots[a], roots[b]) {
    (some(root), none) => Rod { from: root.point, to: center_of(b), radius: neck_radius }
    (none, some(root)) => Rod { from: root.point, to: center_of(a), radius: neck_radius }
    else => none
  }
}

// A cell that's under several threads belongs to the one that it's deepest in.
fn find_roots(threads: [Thread]) -> List<Root?> {
  var roots: List<Root?> = List.filled(cell_count, none)
  for thread in threads {
    radius = thread.style.radius
    for (from, to) in segments(thread.points) {
      visit_cells_around(from, to, radius, cell => {
        point = center_of(cell).nearest_on_segment(from, to)
        depth = radius - center_of(cell).distance_to(point)
        if depth >= (roots[cell]?.depth else 0.0) {
          roots[cell] = Root { point, core: core_radius(thread.style), depth }
        }
      })
    }
  }

  roots
}
