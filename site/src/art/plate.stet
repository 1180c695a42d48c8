// The shape of a backing, as it's painted.
import ../geometry { center_of }
import ../rules/flood { Marks }
import ../wax/backing { Cut, cell_reach }
import ../wax/border { Border }
import ../wax/design { Design }
import ./rods { Rod }

// It's all that's within the border and the spread, and in no slot. The spread covers the
// backing's cells and a little more, so it leaves out the patches that have dropped.
pub data Plate { border: Border, cuts: List<Cut>, spread: List<Rod> }

pub fn plate_of(design: Design) -> Plate? {
  backing = try design.backing
  cells = backing.cells(design.threads)
  if not cells.has(true) { return none }
  Plate {
    border: backing.outline.around(design.threads),
    cuts: backing.cuts,
    spread: spread_over(cells),
  }
}

// A rod for each run of cells. No backing gets to the grid's sides, so no run goes round them.
fn spread_over(cells: Marks) -> List<Rod> {
  var rods = List<Rod>(), first = 0
  for cell in 1..cells.size {
    if cells[cell] and not cells[cell - 1] { first = cell }
    if cells[cell - 1] and not cells[cell] {
      rods.push(Rod { from: center_of(first), to: center_of(cell - 1), radius: cell_reach })
    }
  }

  rods
}
