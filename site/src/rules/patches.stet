// Which patches of a pierced backing stay, and which drop out.
import ./flood { Marks }
import ./grid { Cell, cell_count }
import ./passages { Cells, Fill, WaxCell }
import ./pieces { find_pieces, is_held_by, only_wax }

// A thread holds a patch where it lies on it, and not where it passes by over a slot. Otherwise a
// cut along a thick thread would leave crumbs stuck to both its sides.
pub fn held_backing(sheet: Marks, slots: Marks, threads: [WaxCell]) -> Marks {
  holders = threads.filter(cell => not slots[cell])
  (held, _) = find_pieces(uncut(sheet, slots, holders), holders)
  List.filled_by(cell_count, cell => sheet[cell] and held[cell])
}

// The holders count as well as the sheet, since a thread on the board's rim overhangs that.
fn uncut(sheet: Marks, slots: Marks, holders: [WaxCell]) -> Cells {
  var cells = only_wax(holders)
  for cell in 0..cell_count {
    if sheet[cell] and not slots[cell] { cells[cell] = :wax }
  }

  cells
}
