import math { tau }
import random
import ../geometry { Point }
import ../wax/backing { Backing }
import ../wax/board { board_center }
import ../wax/brush { Brush }
import ../wax/generators { brush_design }
import ../wax/outline { Outline }
import ../wax/thread { Thread }
import ./helpers { count_patches }
import ./rods { ornament_rods }

fn is_in(rods: [Rod], point: Point) -> Bool {
  rods.any(rod => point.distance_to_segment(rod.from, rod.to) <= rod.radius)
}

fn BackingShape.covers(self, point: Point) -> Bool {
  is_cut = @cuts.any(cut => cut.is_near(point, 0)) or is_in(@cracks, point)
  is_in(@necks, point) or (not is_cut and @area.holds(point) and is_in(@spread, point))
}

// How many separate patches are painted within 100 of the board's middle.
fn patches_of(design: Design) -> Int {
  (backing, rods) = (backing_shape_of(design), ornament_rods(design.threads))
  is_painted = List.filled_by(200 * 200, at => {
    point = Point(400.5 + F64(at % 200), 536.5 + F64(at / 200))
    is_in(rods, point) or (backing is some(shape) and shape.covers(point))
  })

  count_patches(is_painted, 200)
}

fn dots(places: [Point]) -> List<Thread> {
  places.map(place => Thread { style: :thick, points: [place] })
}

fn pierced(threads: List<Thread>, lines: [List<Point>]) -> Design {
  Design {
    threads,
    backing: Backing { outline: :fitted, cuts: lines.map(points => Cut { points }) },
  }
}

// Each of these takes a seed for where it lies on the grid.
fn place_and_angle(seed: Int) -> (Point, F64) {
  var rng = random.new(seed)
  (board_center.moved(tau * rng.float(), 8.0 * rng.float()), tau * rng.float())
}

test "a dot in a hole is painted as joined to its side just if the mold joins them" {
  var counts = Set<Int>()
  for seed in 0..24 {
    (middle, angle) = place_and_angle(seed)
    threads = dots([middle.moved(angle, -50), middle.moved(angle, 50)])
      + [Thread { style: if seed % 2 == 0 { :thick } else { :fine }, points: [middle] }]
    design = pierced(threads, [[middle]])
    expect patches_of(design) == list_pieces(design.cells()).size
    counts.add(patches_of(design))
  }

  expect counts.size > 1
}

test "a thin bridge between two slots is painted whole just if it holds in the mold" {
  var counts = Set<Int>()
  for seed in 0..60 {
    (middle, angle) = place_and_angle(seed)
    start = 21.0 + F64(seed % 6)
    slots: List<List<Point>> = [1.0, -1.0].map(side => List.filled_by(2, end => {
      middle.moved(angle + tau / 4.0, side * (start + 40.0 * F64(end)))
    }))

    design = pierced(dots([middle.moved(angle, -50), middle.moved(angle, 50)]), slots)
    expect patches_of(design) == list_pieces(design.cells()).size
    counts.add(patches_of(design))
  }

  expect counts.size > 1
}

test "a thread that bridges a slot gets no neck" {
  threads = Brush { style: :thick }.threads([Point(440, 600), Point(560, 680)])
  shape = backing_shape_of(pierced(threads, [[Point(500, 560), Point(500, 720)]]))
  expect shape?.necks.size == 0
}

// Only a corner at the board's rim can be too sharp for the spread to reach its tip.
test "the spread takes no bite out of an uncut backing's edge" (outline: Outline, seed: u32) {
  shape = backing_shape_of(Design { threads: brush_design(seed), backing: Backing { outline } })
    else panic("a design has a thread")
  for corner in shape.area.string {
    for step in 0..24 {
      edge = corner.moved(tau * F64(step) / 24.0, shape.area.reach)
      if edge.distance_to(board_center) < 425.0 { expect is_in(shape.spread, edge) }
    }
  }
}
