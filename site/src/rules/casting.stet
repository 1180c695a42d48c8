// The bronze that comes out of the clay, and the clipping of its channels.
import ./grid { Cell, cell_count }
import ./mold { Mold }
import ./passages { Cells, Fill, WaxCell }
import ./pieces { find_pieces, piece_count }

// Each cell that isn't clay is bronze now, and its Fill says what it was in the mold.
pub type Casting { pub readonly drawn: List<WaxCell>, cells: Cells }
  // Clipping the channels never removes a cell that the person drew.
  claim every cell in @drawn { @cells[cell] == :wax }

// A part of the casting that the person didn't draw.
pub type Extra = cup | channel(Int)

pub fn Casting.new(mold: Mold) -> Casting {
  claim result.drawn == mold.drawn and result.cells == mold.layout.cells

  Casting { drawn: mold.drawn, cells: mold.layout.cells }
}

// Clips off these extras. Any other falls too, if nothing else was holding it.
pub fn Casting.clip(edit self, chosen: Set<Extra>) {
  claim @drawn == old @drawn
  claim every cell: Cell {
    if extra_in(@cells[cell]) is some(extra) { not chosen.has(extra) }
  }

  for cell in 0..cell_count {
    if extra_in(@cells[cell]) is some(extra) and chosen.has(extra) { @cells[cell] = :clay }
  }

  (held, _) = find_pieces(@cells, @drawn)
  for cell in 0..cell_count {
    if not held[cell] { @cells[cell] = :clay }
  }
}

// The extras that are still on, from the top down.
pub fn Casting.extras(self) -> Set<Extra> { Set.of(@cells.filter_map(extra_in)) }

pub fn Casting.count_pieces(self) -> Int {
  claim result == piece_count(@cells, @drawn)

  find_pieces(@cells, @drawn).1
}

fn extra_in(fill: Fill) -> Extra? {
  match fill {
    :feed(number) | :vent(number) => :channel(number)
    :cup => :cup
    :clay | :wax => none
  }
}
