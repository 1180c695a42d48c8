// Which patches of a pierced backing stay, and which drop out.
import ./flood { Marks }
import ./grid { Cell, cell_count }
import ./passages { Cells, WaxCell }
import ./pieces { find_pieces, is_held_by, only_wax }

// A thread holds a patch where it lies on it, and not where it passes by over a slot. Otherwise a
// cut along a thick thread would leave crumbs stuck to both its sides. `whole` is the backing as it
// would be with no cuts.
pub fn held_backing(whole: Marks, slots: Marks, threads: [WaxCell]) -> Marks {
  // Nothing stays in a slot, and all the rest of the backing stays just if it's joined to a thread.
  claim every cell: Cell {
    if result[cell] { whole[cell] and not slots[cell] }
  }

  spec on_backing = threads.filter(cell => not slots[cell])
  claim every cell: Cell {
    result[cell] == (whole[cell] and is_held_by(uncut(whole, slots, on_backing), on_backing, cell))
  }

  holders = threads.filter(cell => not slots[cell])
  (held, _) = find_pieces(uncut(whole, slots, holders), holders)
  List.filled_by(cell_count, cell => whole[cell] and held[cell])
}

// The holders count as well as the backing, since a thread on the board's rim overhangs that.
fn uncut(whole: Marks, slots: Marks, holders: [WaxCell]) -> Cells {
  claim every cell: Cell {
    is_wax = (whole[cell] and not slots[cell]) or any holder in holders { holder == cell }
    result[cell] == if is_wax { :wax } else { :clay }
  }

  var cells = only_wax(holders)
  for cell in 0..cell_count {
    if whole[cell] and not slots[cell] { cells[cell] = :wax }
  }

  cells
}
