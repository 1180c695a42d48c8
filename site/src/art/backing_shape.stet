// The shape of a backing, as it's painted.
import ../geometry { center_of }
import ../rules/flood { Marks }
import ../rules/grid { Cell, cell_count, columns }
import ../rules/piece_list { list_pieces }
import ../wax/backing { Cut, cell_reach }
import ../wax/design { Design }
import ../wax/outline { Area }
import ./necks { backing_necks }
import ./rods { Rod }

// This is over half a cell's diagonal, so that cracks run together, and under a cell, so that none
// comes between two cells of wax.
const crack_radius = 7.0

// It's the necks, and all that's within both the area and the spread but in no slot or crack. The
// spread covers the backing's cells and a little more, so it leaves out the patches that dropped.
pub data BackingShape {
  area: Area,
  spread: List<Rod>,
  cuts: List<Cut> = [],
  cracks: List<Rod> = [],
  necks: List<Rod> = [],
}

pub fn backing_shape_of(design: Design) -> BackingShape? {
  backing = try design.backing
  cells = backing.cells(design.threads)
  if not cells.has(true) { return none }
  whole = BackingShape { area: backing.outline.around(design.threads), spread: spread_over(cells) }
  if backing.cuts.is_empty() { return whole }
  BackingShape {
    ..whole,
    cuts: backing.cuts,
    cracks: cracks_in(cells, list_pieces(design.cells())),
    necks: backing_necks(design.threads, cells),
  }
}

// A rod for each run of cells. No backing gets to the grid's sides, so no run goes round them.
fn spread_over(cells: Marks) -> List<Rod> {
  var rods = List<Rod>(), first = 0
  for cell in 1..cells.size {
    if cells[cell] and not cells[cell - 1] { first = cell }
    if cells[cell - 1] and not cells[cell] {
      rods.push(Rod { from: center_of(first), to: center_of(cell - 1), radius: cell_reach })
    }
  }

  rods
}

// A bridge of backing may be too thin to join two pieces in the mold, and then mustn't look as if
// it did. So there's a crack in each cell that has the backing of two pieces round it.
fn cracks_in(backing: Marks, pieces: [List<Cell>]) -> List<Rod> {
  var nearby: List<Int?> = List.filled(cell_count, none), cracked = Set<Int>()
  for number, piece in pieces {
    for cell in piece.filter(cell => backing[cell]) {
      for middle in [cell - columns, cell, cell + columns] {
        for near in middle - 1..=middle + 1 {
          if nearby[near] is some(other) and other != number and not backing[near] {
            cracked.add(near)
          }

          nearby[near] = number
        }
      }
    }
  }

  cracked.keys()
    .map(cell => Rod { from: center_of(cell), to: center_of(cell), radius: crack_radius })
}
