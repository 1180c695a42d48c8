import math { tau }
import random
import ../geometry { cell_size }
import ../rules/grid { cell_at }
import ../rules/piece_list { list_pieces }
import ./brush { Brush, Repeat }
import ./generators { hand_path, near_a_corner, pierced_design }
import ./thread { Style }
import ./board { board_center }
import ./cells { wax_cells }

fn cut(places: [(F64, F64)]) -> List<Cut> { Brush {}.cuts(places.map(((x, y)) => Point(x, y))) }

// Round reaches 330 from the middle of this.
const ring = Brush { shape: :ring, style: :thick }.threads([board_center, Point(800, 636)])

fn takes_backing(earlier: List<Cut>, later: List<Cut>) -> Bool {
  Backing { outline: :round, cuts: earlier }.is_pierced_by(ring, later)
}

test "a cut takes nothing where there's no backing, or no thread to put one under" {
  expect not takes_backing([], cut([(850.5, 500), (850.5, 700)]))
  expect not Backing { outline: :round }.is_pierced_by([], cut([(500, 636)]))
}

test "a cut takes nothing from a window, though it's far from the cuts that opened that" {
  round_trip = Brush { shape: :ring }.cuts([board_center, Point(650, 636)])
  expect takes_backing([], cut([(500, 636)])) and not takes_backing(round_trip, cut([(500, 636)]))
}

test "a shaving counts, though it's too thin to have a cell in it" {
  expect takes_backing([], cut([(848, 636)]))
  slot = cut([(400, 601), (600, 601)])
  expect takes_backing(slot, cut([(450, 603), (550, 603)]))
  expect not takes_backing(slot, cut([(450, 601), (550, 601)]))
}

test "no cut takes anything the second time, whichever way it's made" (seed: u32) {
  var rng = random.new(seed)
  path = hand_path(edit rng)
  brush = Brush { repeat: each(Repeat.all) }
  expect not takes_backing(brush.cuts(path), brush.cuts(path))
  expect not takes_backing(brush.cuts(path), brush.cuts(path.reversed()))
}

test "a plain model agrees on which cells of the backing are left" (seed: u32) {
  design = pierced_design(seed)
  backing = design.backing else panic("it's pierced")
  whole = backing.outline.around(design.threads).cells()
  threads = Set.of(cells_under(design.threads).map(cell => Int(cell)))
  uncut = wax_cells(List.filled_by(cell_count, cell => {
    (whole[cell] or threads.has(cell))
      and backing.cuts.all(slot => center_of(cell).distance_to_line(slot.points) > 20.0)
  }))

  held = backing.cells(design.threads)
  var count = 0
  for patch in list_pieces(uncut).filter(patch => patch.any(cell => threads.has(cell))) {
    expect patch.all(cell => held[cell] == whole[cell])
    count += patch.count(cell => whole[cell])
  }

  expect held.count(is_held => is_held) == count
}

// The thread lies in a slot, all but a strip of this width along one side. So it covers no wider a
// spot than that, and nothing else holds the backing.
fn is_held_by_spot(
  style: Style,
  outline: Outline,
  spot: Point,
  width: F64,
  slant: F64,
  length: F64,
) -> Bool {
  (tip, cut_middle) =
    (spot.moved(slant, style.radius - width / 2.0), spot.moved(slant, slot_radius + width / 2.0))
  along = slant + tau / 4.0
  thread = Thread { style, points: [tip, tip.moved(along, length)] }
  slot = Cut { points: [cut_middle.moved(along, -100), cut_middle.moved(along, 100)] }
  held = Backing { outline, cuts: [slot] }.cells([thread])

  // This is well beyond the thread, so it's the patch that stays and not just a crumb.
  beyond = tip.moved(slant, -21)
  held[cell_at((beyond.x / cell_size).to_int_clamped(), (beyond.y / cell_size).to_int_clamped())]
}

// A spot is farthest from the cells' middles at the corner of a cell, so half of these are near
// one.
test "a patch stays whenever a thread covers a round spot of it that's 12 across" (
  style: Style,
  outline: Outline,
  seed: u32,
) {
  var rng = random.new(seed)
  for spread in [0.5, 8.0] {
    spot = near_a_corner(edit rng, spread)
    slant = tau * if rng.chance(0.5) { F64(rng.below(8)) / 8.0 } else { rng.float() }
    length = if rng.chance(0.5) { 0.0 } else { 60.0 * rng.float() }
    expect is_held_by_spot(style, outline, spot, 12, slant, length)
  }
}

// A spot that's over a cell wide can still miss the middle of every cell.
expect not is_held_by_spot(:fine, :round, Point(400, 591.5), 9, tau / 4.0, 0)
