// Which patches of a pierced backing stay, and which drop out.
import ./flood { Marks }
import ./grid { Cell, cell_count }
import ./passages { Cells, Fill, WaxCell }
import ./pieces { find_pieces, is_held_by, only_wax }

// A thread holds a patch where it lies on it, and not where it passes by over a slot. Otherwise a
// cut along a thick thread would leave crumbs stuck to both its sides.
pub fn held_backing(sheet: Marks, slots: Marks, threads: [WaxCell]) -> Marks {
  // Nothing stays in a slot, and all the rest of the sheet stays just if it's joined to a thread.
  claim every cell: Cell {
    if result[cell] { sheet[cell] and not slots[cell] }
  }

  spec on_sheet = threads.filter(cell => not slots[cell])
  claim every cell: Cell {
    result[cell] == (sheet[cell] and is_held_by(uncut(sheet, slots, on_sheet), on_sheet, cell))
  }

  holders = threads.filter(cell => not slots[cell])
  (held, _) = find_pieces(uncut(sheet, slots, holders), holders)
  List.filled_by(cell_count, cell => sheet[cell] and held[cell])
}

// The holders count as well as the sheet, since a thread on the board's rim overhangs that.
fn uncut(sheet: Marks, slots: Marks, holders: [WaxCell]) -> Cells {
  claim every cell: Cell {
    is_wax = (sheet[cell] and not slots[cell]) or any holder in holders { holder == cell }
    result[cell] == if is_wax { :wax } else { :clay }
  }

  var cells = only_wax(holders)
  for cell in 0..cell_count {
    if sheet[cell] and not slots[cell] { cells[cell] = :wax }
  }

  cells
}
