// The order in which bronze fills a mold.
import ./flood { Marks, no_marks }
import ./grid { Cell, neighbors, row_of }
import ./mold { Mold }
import ./passages { spout }

// `found` counts up, so that bronze on a level floor spreads both ways at once.
type Opening { cell: Cell, found: Int }

fn fills_first(a: Opening, b: Opening) -> Bool {
  (-row_of(a.cell), a.found) < (-row_of(b.cell), b.found)
}

// Bronze always takes the lowest empty cell that it touches. So it falls as far as it can, rises
// level, and spills over wherever it finds a lip.
pub fn filling_order(mold: Mold) -> List<Cell> {
  var order = List<Cell>(), seen: Marks = no_marks(), openings = Heap<Opening>()
  seen[spout] = true
  openings.push(Opening { cell: spout, found: 0 }, fills_first)
  while openings.pop(fills_first) is some(lowest) {
    order.push(lowest.cell)
    for cell in neighbors(lowest.cell) {
      if seen[cell] or mold.layout.cells[cell] == :clay { continue }
      seen[cell] = true
      openings.push(Opening { cell, found: order.size }, fills_first)
    }
  }

  order
}
