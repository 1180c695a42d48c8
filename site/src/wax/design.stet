// All that the visitor has made on the board. This is what's saved, undone and cast.
import json { Json }
import ../rules/grid { Cell }
import ../rules/passages { WaxCell }
import ./backing { Backing, Cut }
import ./cells { wax_cells }
import ./outline { Outline }
import ./thread { Thread, cells_under, is_under }

pub data Design { threads: List<Thread>, backing: Backing? = none }
pub Design is Json

pub const blank = Design { threads: [] }

pub fn Design.outline(self) -> Outline? { @backing?.outline }

pub fn Design.cuts(self) -> List<Cut> { @backing?.cuts else [] }

// The cuts stay from one outline to the other, and go with the backing.
pub fn Design.with_outline(self, choice: Outline?) -> Design {
  claim identical(result.threads, @threads) and result.outline() == choice
  claim if choice is none { result.cuts().is_empty() } else { identical(result.cuts(), @cuts()) }

  Design { ..self, backing: choice.map(outline => Backing { outline, cuts: @cuts() }) }
}

// With no backing, there's nothing for the cuts to be in.
pub fn Design.with_parts(self, threads: List<Thread>, cuts: List<Cut>) -> Design {
  Design { threads, backing: @outline().map(outline => Backing { outline, cuts }) }
}

pub fn Design.is_pierced_by(self, cuts: [Cut]) -> Bool {
  @backing is some(backing) and backing.is_pierced_by(@threads, cuts)
}

// The cells of the threads and of the backing, from the top left.
pub fn Design.cells(self) -> List<WaxCell> {
  // Piercing never removes any of a thread.
  claim every cell in cells_under(@threads) { result.has(cell) }

  // The rest is just what's left of the backing.
  claim every cell: WaxCell {
    if @is_backed(cell) { result.has(cell) }
  }

  claim every cell in result { is_under(@threads, cell) or @is_backed(cell) }

  // A design with no backing is cast as its threads alone.
  claim if @backing is none { result == cells_under(@threads) }

  under_threads = cells_under(@threads)
  backing = @backing else return under_threads
  var marks = backing.cells(@threads)
  spec backed = marks
  for cell in under_threads {
    invariant every other: Cell {
      if backed[other] { marks[other] } else if marks[other] { is_under(@threads, other) }
    }

    marks[cell] = true
  }

  wax_cells(marks)
}

pub spec fn Design.is_backed(self, cell: Cell) -> Bool {
  @backing is some(backing) and backing.cells(@threads)[cell]
}
