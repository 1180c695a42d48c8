import math { tau }
import random
import ../rules/grid { Cell, neighbors }
import ../rules/mold { Mold }
import ../wax/brush { Brush, Shape }
import ../wax/generators { brush_design, brush_mold }
import ../wax/patterns { Pattern }
import ../wax/thread { Style, cells_under }
import ./helpers { count_patches }
import ./relief { shade }
import ../wax/board { board_center }

// How far the middle of the cell is from the nearest rod. It's negative under a rod.
fn gap(cell: Cell, rods: [Rod]) -> F64 {
  rods.map(rod => center_of(cell).distance_to_segment(rod.from, rod.to) - rod.radius).min()
    else F64.infinity()
}

fn is_over(point: Point, cell: Cell) -> Bool {
  point.x.is_near(center_of(cell).x, 4.001) and point.y.is_near(center_of(cell).y, 4.001)
}

test "a channel's line crosses every cell of its route, and no other" (seed: u32) {
  for channel in brush_mold(seed).layout.channels {
    points = channel_rods(channel).flat_map(rod => [rod.from, rod.from.toward(rod.to, 0.5), rod.to])
    expect channel.route.all(cell => points.any(point => is_over(point, cell)))
    expect points.all(point => channel.route.any(cell => is_over(point, cell)))
  }
}

test "no wax is as much as a cell away from the picture of its thread" (seed: u32) {
  thread = brush_design(seed).last() else panic("a design has a thread")
  rods = thread_rods(thread)
  for cell in cells_under([thread]) { expect gap(cell, rods) < cell_size }
}

// A fine dot is painted 6 deep over this edge, and both are moved to the grid's worst place for
// that, where the dot just misses the cells on either side of a corner.
fn pieces_with_dot(thread: Thread, edge: Point, slant: F64) -> Int {
  dot = Point(496, 632).moved(slant, 4.15)
  goal = dot.moved(slant, -1)
  points = thread.points.map(point => Point(point.x + goal.x - edge.x, point.y + goal.y - edge.y))
  Mold(cells_under([Thread { ..thread, points }, Thread { style: :fine, points: [dot] }]))
    .count_pieces()
}

test "a dot that's painted 6 deep over any thread is joined to it, however short or bent that is" (
  style: Style,
  seed: u32,
) {
  var rng = random.new(seed)
  size = 40.0 * rng.float()
  path = List.filled_by(
    rng.between(1, 5),
    _ => board_center.moved(tau * rng.float(), size * rng.float()),
  )
  brush = Brush { shape: each(Shape.all), style }
  for thread in brush.threads(path) + brush.threads(path + [path[0]]) {
    for rod in thread_rods(thread) {
      for slant in [0.125, 0.375, 0.625, 0.875].map(turn => tau * turn) {
        for edge in [rod.from, rod.to].map(end => end.moved(slant, rod.radius)) {
          // An edge that's within the wax is covered by the test of the threads' own widths.
          if not thread.is_near(edge, 0.01) { expect pieces_with_dot(thread, edge, slant) == 1 }
        }
      }
    }
  }
}

// Two upright threads, one under the other, whose pictures are just over a cell apart.
fn feeds_tip_to_tip(style: Style, shift: u8, length: u8) -> Int {
  tip = 600.0 + F64(shift) / 32.0
  upper = Thread { style, points: [Point(404, tip - F64(length)), Point(404, tip)] }
  lowest = thread_rods(upper).map(rod => max(rod.from.y, rod.to.y) + rod.radius).max() else tip
  start = tip + 2.0 * (lowest - tip) + cell_size + 0.1
  lower = Thread { style, points: [Point(404, start), Point(404, start + F64(length))] }
  Mold(cells_under([upper, lower])).count(:feed)
}

expect feeds_tip_to_tip(:twisted, 0, 100) == 2
expect feeds_tip_to_tip(:beaded, 0, 4) == 2

test "two tips that look over a cell apart get a feed each" (style: Style, shift: u8, length: u8) {
  expect feeds_tip_to_tip(style, shift, length) == 2
}

// Two strokes that overlap a little or just miss, side by side or at any angle.
fn close_pair(seed: u32) -> List<Thread> {
  var rng = random.new(seed)
  (first, second) = (Style.all[rng.below(4)], Style.all[rng.below(4)])
  start = board_center.moved(tau * rng.float(), 200.0 * rng.float())
  angle = tau * rng.float()
  end = start.moved(angle, 60.0 * rng.float())
  apart = first.radius + second.radius + 12.0 * rng.float() - 4.0
  beside = start.toward(end, rng.float()).moved(angle + tau / 4.0, apart)
  turn = if rng.chance(0.5) { 0.0 } else { tau / 2.0 * rng.float() }
  Brush { style: first }.threads([start, end])
    + Brush { style: second }.threads([beside, beside.moved(angle + turn, 60.0 * rng.float())])
}

// How many separate patches the rods make. Their smooth outline is where a pixel is half covered.
fn patches_of(rods: [Rod]) -> Int {
  picture = shade(rods, :hollow)
  count_patches(picture.pixels.chunks(4).map(pixel => pixel[3] >= 128), picture.frame.width)
}

expect patches_of(ornament_rods(close_pair(each(16711686, 17260, 1942)))) == 1

test "there's a feed for every piece of wax that's seen to be apart" (seed: u32) {
  threads = close_pair(seed)
  expect patches_of(ornament_rods(threads)) <= Mold(cells_under(threads)).count(:feed)
}

test "no neck joins two pieces that the mold keeps apart" (seed: u32) {
  threads = close_pair(seed)
  if Mold(cells_under(threads)).count(:feed) == 1 { return }
  expect patches_of(ornament_rods(threads)) == patches_of(threads.flat_map(thread_rods))
}

test "a dot isn't seen to overlap a twisted thread that doubles back, if the two are apart" {
  twisted = Brush { style: :twisted }.threads([Point(404, 605), Point(424, 617), Point(404, 605)])
  dot = Point(389, 597)
  overlaps =
    thread_rods(twisted[0]).map(rod => rod.radius + 7.0 - dot.distance_to_segment(rod.from, rod.to))
  expect Mold(cells_under(twisted + Brush {}.threads([dot]))).count_pieces() == 2
  expect overlaps.all(overlap => overlap < 6.0)
}

test "a thread that nearly meets itself gets a neck too" {
  points = [Point(500, 510), Point(500, 400), Point(600, 600), Point(500, 600), Point(500, 530)]
  rods = ornament_rods([Thread { style: :fine, points }])
  expect rods.any(rod => Point(500, 520).distance_to_segment(rod.from, rod.to) < rod.radius)
}

test "the picture of the cup covers its cells, and at most those beside them" {
  cells = Mold([]).layout.cells
  for cell, fill in cells {
    is_covered = gap(cell, cup_rods()) < 0.0
    if fill == :cup { expect is_covered }
    if is_covered { expect neighbors(cell).any(next => cells[next] == :cup) }
  }
}

// How many degrees from upright a channel leans, before and after each of its last few bends.
fn last_bends(channel: Channel) -> List<(F64, F64)> {
  rods = channel_rods(channel).filter(rod => rod.from != rod.to)
  leans = rods[rods.size - 5..].map(
    rod => (rod.to.x - rod.from.x).atan2(rod.from.y - rod.to.y) * 360.0 / tau
  )
  List.filled_by(leans.size - 1, i => (leans[i], leans[i + 1]))
}

fn tall_vents(mold: Mold) -> List<Channel> {
  mold.layout.channels.filter(channel => channel.route.any(cell => row_of(cell) == 0))
}

test "none of the mudfish's four tall vents ends in a hook" {
  vents = tall_vents(Mold(cells_under(Pattern.mudfish.threads())))
  expect vents.size == 4
  for (before, after) in vents.flat_map(last_bends) { expect (after - before).abs() < 10.0 }
}

test "no vent turns aside as it comes to the top of the mold" (seed: u32) {
  for (before, after) in tall_vents(brush_mold(seed)).flat_map(last_bends) {
    expect after.abs() < before.abs() + 10.0
  }
}
