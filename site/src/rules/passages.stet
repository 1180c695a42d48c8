// What a cell can hold, and what the rules mean by "joined", "connected to the cup" and "a rising
// path out".
import ./grid {
  Cell, are_touching, cell_at, cell_count, column_of, columns, is_rising_step, row_of,
}

// A channel's cells carry its number. Channels are numbered in the order that they were added.
pub type Fill = clay | wax | cup | feed(Int) | vent(Int)

pub type Cells = List<Fill> where it.size == cell_count

// The lowest cell of the pouring cup.
pub const spout: Cell = cell_at(columns / 2, 9)

// The rows above this are kept for the cup and the channels.
pub const first_wax_row = 18

pub type WaxCell = Int where first_wax_row * columns <= it < cell_count

// A vent doesn't count as a way for the bronze to get in.
pub fn can_feed(fill: Fill) -> Bool { fill is :wax | :cup | :feed(_) }

// The mold with one vent stopped up. Only claims use this.
pub fn plugged(cells: Cells, number: Int) -> Cells {
  cells.map(fill => if fill == :vent(number) { :clay } else { fill })
}

// A list of cells of any length, which only proofs use.
pub spec data Trail { steps: [Cell] }

// An unbroken way between two cells, through anything but clay.
pub spec fn is_path_between(cells: Cells, from: Cell, to: Cell, path: Trail) -> Bool {
  path.steps.size > 0
    and path.steps[0] == from
    and path.steps[path.steps.size - 1] == to
    and (every i in 0..path.steps.size { cells[path.steps[i]] != :clay })
    and (every i in 1..path.steps.size { are_touching(path.steps[i - 1], path.steps[i]) })
}

pub spec fn are_joined(cells: Cells, from: Cell, to: Cell) -> Bool {
  opaque
  any path: Trail { is_path_between(cells, from, to, path) }
}

// An unbroken way from the cell to the cup, which doesn't use any vent.
pub spec fn is_path_to_cup(cells: Cells, from: Cell, path: Trail) -> Bool {
  path.steps.size > 0
    and path.steps[0] == from
    and path.steps[path.steps.size - 1] == spout
    and (every i in 0..path.steps.size { can_feed(cells[path.steps[i]]) })
    and (every i in 1..path.steps.size { are_touching(path.steps[i - 1], path.steps[i]) })
}

pub spec fn is_fed(cells: Cells, cell: Cell) -> Bool {
  opaque
  any path: Trail { is_path_to_cup(cells, cell, path) }
}

// An unbroken way from the cell to the top of the mold, which never goes down.
pub spec fn is_path_out(cells: Cells, from: Cell, path: Trail) -> Bool {
  path.steps.size > 0
    and path.steps[0] == from
    and row_of(path.steps[path.steps.size - 1]) == 0
    and (every i in 0..path.steps.size { cells[path.steps[i]] != :clay })
    and (every i in 1..path.steps.size { is_rising_step(path.steps[i - 1], path.steps[i]) })
}

pub spec fn can_breathe(cells: Cells, cell: Cell) -> Bool {
  opaque
  any path: Trail { is_path_out(cells, cell, path) }
}

// A run is a level stretch of hollow cells. A whole one can't be made longer at either end.
pub spec fn is_whole_run(cells: Cells, first: Cell, last: Cell) -> Bool {
  first <= last
    and row_of(first) == row_of(last)
    and (every cell in first..last + 1 { cells[cell] != :clay })
    and (column_of(first) == 0 or cells[first - 1] == :clay)
    and (column_of(last) == columns - 1 or cells[last + 1] == :clay)
}

// A run whose whole roof is clay.
pub spec fn is_pocket(cells: Cells, first: Cell, last: Cell) -> Bool {
  every cell in first..last + 1 { row_of(cell) > 0 and cells[cell - columns] == :clay }
}

pub fn starts_run(cells: Cells, cell: Cell) -> Bool {
  cells[cell] != :clay and (column_of(cell) == 0 or cells[cell - 1] == :clay)
}

// Nothing has changed, except that some clay may have become a channel.
pub spec fn adds_only_channels(before: Cells, after: Cells) -> Bool {
  every cell: Cell {
    after[cell] == before[cell] or (before[cell] == :clay and after[cell] is :feed(_) | :vent(_))
  }
}
