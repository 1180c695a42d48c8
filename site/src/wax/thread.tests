import math { tau }
import random
import ../geometry { cell_size }
import ../rules/grid { cell_at }
import ../rules/mold { Mold }
import ../rules/passages { first_wax_row }
import ./brush { Brush }
import ./generators { brush_design, near_a_corner }
import ./board { board_center, board_radius, onto_board }

test "the thickest thread at the top of the board is clear of the cup's rows" (style: Style) {
  expect board_center.y - board_radius - style.radius > F64(first_wax_row) * cell_size
}

test "a fine thread along a row fills just that row" {
  thread = Thread { style: :fine, points: [Point(404, 404), Point(420, 404)] }
  expect cells_under([thread]) == [cell_at(50, 50), cell_at(51, 50), cell_at(52, 50)]
}

test "any thread is one piece of wax" (style: Style, first: (u8, u8), rest: List<(u8, u8)>) {
  points = ([first] + rest).map(((x, y)) => onto_board(Point(F64(x) * 3.9, F64(y) * 4.3)))
  expect Mold(cells_under([Thread { style, points }])).count(:feed) == 1
}

test "each thread from the brush is one piece of wax" (seed: u32) {
  for thread in brush_design(seed) { expect Mold(cells_under([thread])).count(:feed) == 1 }
}

test "the wax misses no cell whose middle is under a thread" (seed: u32) {
  threads = brush_design(seed)
  drawn = Set.of(cells_under(threads).map(cell => Int(cell)))
  for thread in threads {
    for (from, to) in segments(thread.points) {
      // The brush's points are under 8 apart, and no radius is over 14, so three cells each way is
      // enough.
      (column, row) = ((from.x / 8.0).to_int_clamped(), (from.y / 8.0).to_int_clamped())
      for step in 0..49 {
        cell = cell_at(column - 3 + step % 7, row - 3 + step / 7)
        expect drawn.has(cell)
          or center_of(cell).distance_to_segment(from, to) > thread.style.radius
      }
    }
  }
}

// Two fine threads that slant away from each other. Their tips are `apart` across and as far down.
fn pieces_tip_to_tip(tip: Point, apart: F64) -> Int {
  lower = Brush {}.threads([tip, Point(tip.x + 100.0, tip.y + 100.0)])
  (x, y) = (tip.x - apart, tip.y - apart)
  Mold(cells_under(lower + Brush {}.threads([Point(x, y), Point(x - 100.0, y - 100.0)])))
    .count_pieces()
}

// These overlap by 5.5, so the limit can't be much lower on this grid.
expect pieces_tip_to_tip(Point(499, 603), 6) == 2

test "two tips that overlap by 6.9 are one piece, wherever they are in a cell" {
  for step in 0..64 {
    expect pieces_tip_to_tip(Point(499.0 + F64(step % 8), 603.0 + F64(step / 8)), 5) == 1
  }
}

// The worst place is on a slant through the corner of a cell, so most of these are near that.
test "threads that overlap by 6 are one piece, at their tips or their sides" (
  first: Style,
  second: Style,
  seed: u32,
) {
  var rng = random.new(seed)
  for spread in [0.2, 1.0, 8.0] {
    middle = near_a_corner(edit rng, spread)
    slant = tau * if spread < 8.0 { 0.125 + 0.25 * F64(rng.below(4)) } else { rng.float() }
    threads = [(first, slant), (second, slant + tau / 2.0)].map(((style, away)) => {
      tip = middle.moved(away, style.radius - 3.0)
      turn = tau / 4.0 * [-1.0, 0.0, 1.0, 2.0 * rng.float() - 1.0][rng.below(4)]
      Thread {
        style,
        points: [
          tip,
          tip.moved(away + turn, if rng.chance(0.3) { 0.0 } else { 100.0 * rng.float() }),
        ],
      }
    })

    expect Mold(cells_under(threads)).count_pieces() == 1
  }
}
