import random
import ../rules/loose { list_pieces }
import ./brush { Brush, Repeat }
import ./designs { hand_path, pierced_design }
import ./thread { board_center, wax_cells }

fn cut(places: [(F64, F64)]) -> List<Cut> { Brush {}.cuts(places.map(((x, y)) => Point(x, y))) }

// Round reaches 330 from the middle of this.
const ring = Brush { shape: :ring, style: :thick }.threads([board_center, Point(800, 636)])

fn takes_backing(earlier: List<Cut>, later: List<Cut>) -> Bool {
  Backing { outline: :round, cuts: earlier }.is_pierced_by(ring, later)
}

test "a cut takes nothing where there's no backing, or no thread to put one under" {
  expect not takes_backing([], cut([(850.5, 500), (850.5, 700)]))
  expect not Backing { outline: :round }.is_pierced_by([], cut([(500, 636)]))
}

test "a cut takes nothing from a window, though it's far from the cuts that opened that" {
  round_trip = Brush { shape: :ring }.cuts([board_center, Point(650, 636)])
  expect takes_backing([], cut([(500, 636)])) and not takes_backing(round_trip, cut([(500, 636)]))
}

test "a shaving counts, though it's too thin to have a cell in it" {
  expect takes_backing([], cut([(848, 636)]))
  slot = cut([(400, 601), (600, 601)])
  expect takes_backing(slot, cut([(450, 603), (550, 603)]))
  expect not takes_backing(slot, cut([(450, 601), (550, 601)]))
}

test "no cut takes anything the second time, whichever way it's made" (seed: u32) {
  var rng = random.new(seed)
  path = hand_path(edit rng)
  brush = Brush { repeat: each(Repeat.all) }
  expect not takes_backing(brush.cuts(path), brush.cuts(path))
  expect not takes_backing(brush.cuts(path), brush.cuts(path.reversed()))
}

test "a plain model agrees on which cells of the backing are left" (seed: u32) {
  design = pierced_design(seed)
  backing = design.backing else panic("it's pierced")
  sheet = backing.outline.around(design.threads).cells()
  threads = Set.of(cells_under(design.threads).map(cell => Int(cell)))
  uncut = wax_cells(List.filled_by(cell_count, cell => {
    (sheet[cell] or threads.has(cell))
      and backing.cuts.all(slot => center_of(cell).distance_to_line(slot.points) > 20.0)
  }))

  held = backing.cells(design.threads)
  var count = 0
  for patch in list_pieces(uncut).filter(patch => patch.any(cell => threads.has(cell))) {
    expect patch.all(cell => held[cell] == sheet[cell])
    count += patch.count(cell => sheet[cell])
  }

  expect held.count(is_held => is_held) == count
}
