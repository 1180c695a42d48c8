// When the bronze gets to each cell, and what color it is there.
import ../rules/flow { filling_order }
import ../rules/grid { Cell, cell_count, neighbors, row_of }
import ../rules/mold { Mold }
import ./material { Color, along }

// The share of the pour that's spent going up or down. If time went only by volume, the first
// stream would cross the mold too quickly to see.
const climbing_share = 0.5

const cooling = [
  Color(255, 252, 214), Color(255, 214, 84), Color(255, 160, 38), Color(238, 104, 22),
]

// Times run from 0, when the first bronze is in the cup, to 1, when the mold is full.
pub type Heat { arrivals: Map<Cell, F64> }

pub fn Heat.new(mold: Mold) -> Heat {
  var arrivals = time_cells(filling_order(mold))
  for cell, fill in mold.layout.cells {
    if fill == :cup { arrivals[cell] = 0.0 }
  }

  Heat { arrivals: with_fringe(with_fringe(arrivals)) }
}

fn time_cells(order: [Cell]) -> Map<Cell, F64> {
  climbs = List.filled_by(order.size, i => i == 0 or row_of(order[i]) != row_of(order[i - 1]))
  climb_time = climbing_share / F64(climbs.count(does_climb => does_climb))
  fill_time = (1.0 - climbing_share) / F64(order.size)
  var arrivals = Map<Cell, F64>(), time = 0.0
  for i, cell in order {
    arrivals[cell] = time
    time += fill_time + if climbs[i] { climb_time } else { 0.0 }
  }

  arrivals
}

// A thread's smooth outline strays into the cells beside its own, so those need a color too.
fn with_fringe(arrivals: Map<Cell, F64>) -> Map<Cell, F64> {
  var wider = arrivals
  for cell, time in arrivals {
    for next in neighbors(cell) {
      if not wider.has(next) { wider[next] = time }
    }
  }

  wider
}

pub fn Heat.arrival_at(self, cell: Cell) -> F64? { @arrivals.get(cell) }

// A picture with one pixel for each cell.
pub fn Heat.pixels(self, time: F64) -> List<u8> {
  var pixels = List.filled(4 * cell_count, u8(0))
  for cell, arrival in @arrivals {
    age = time - arrival
    if age > 0.0 {
      along(cooling, age.sqrt()).put(edit pixels, cell, age * 150.0)
    }
  }

  pixels
}
