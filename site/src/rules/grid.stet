// The mold is an upright slice, divided into square cells. They're numbered row by row from the top
// left, so every cell in a higher row has a smaller number.

pub const columns = 125
pub const rows = 140
pub const cell_count = columns * rows

pub type Column = Int where 0 <= it < columns
pub type Row = Int where 0 <= it < rows
pub type Cell = Int where 0 <= it < cell_count

pub fn cell_at(column: Column, row: Row) -> Cell { row * columns + column }

pub fn column_of(cell: Cell) -> Column { cell % columns }

pub fn row_of(cell: Cell) -> Row { cell / columns }

// Bronze and air pass between cells that share a side. A shared corner isn't enough.
pub fn are_touching(a: Cell, b: Cell) -> Bool {
  (a - b).abs() == columns or ((a - b).abs() == 1 and row_of(a) == row_of(b))
}

// Air moves up, or sideways under a level roof, but never down.
pub fn is_rising_step(from: Cell, to: Cell) -> Bool {
  are_touching(from, to) and row_of(to) <= row_of(from)
}

// The cell above comes first, and the one below comes last.
pub fn neighbors(cell: Cell) -> List<Cell> {
  claim every other in result { are_touching(cell, other) }
  claim every other: Cell {
    if are_touching(cell, other) { result.has(other) }
  }

  var found = List<Cell>()
  if row_of(cell) > 0 { found.push(cell - columns) }
  if column_of(cell) > 0 { found.push(cell - 1) }
  if column_of(cell) < columns - 1 { found.push(cell + 1) }
  if row_of(cell) < rows - 1 { found.push(cell + columns) }
  found
}

// Every rule rests on `are_touching`, so this says what it means without the cells' numbering.
pub proof fn touching_is_one_step(a: Cell, b: Cell) {
  claim are_touching(a, b)
    == ((column_of(a) - column_of(b)).abs() + (row_of(a) - row_of(b)).abs() == 1)
}
