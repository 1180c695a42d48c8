// Why the cup and each channel stay or fall whole, and what holds each of them to the ornament.
// None of this runs.
import ./casting { has_whole_extras }
import ./flood { Marks, is_sealed }
import ./grid { Cell, column_of, columns, row_of, rows }
import ./join_lemmas { fed_is_joined }
import ./layout { Layout, has_whole_cup, is_in_cup }
import ./mold { Mold }
import ./passages { Cells, WaxCell, is_fed, spout }
import ./pieces { find_pieces, is_all_held, is_held_by }
import ./route { climbs_from }

// From any cell of the cup, a way leads across to its middle, and then down to the spout.
pub proof fn cup_is_marked_whole(cells: Cells, marks: Marks, cell: Cell) {
  require is_sealed(cells, marks) and has_whole_cup(cells) and is_in_cup(cell)
  claim marks[cell] == marks[spout]
  decreases (column_of(cell) - column_of(spout)).abs() + row_of(spout) - row_of(cell)

  if cell != spout {
    gap = column_of(spout) - column_of(cell)
    next: Cell = if gap > 0 { cell + 1 } else if gap < 0 { cell - 1 } else { cell + columns }
    cup_is_marked_whole(cells, marks, next)
  }
}

proof fn route_is_marked_whole(cells: Cells, marks: Marks, route: [Cell], at: Int) {
  require is_sealed(cells, marks) and 1 <= at < route.size and climbs_from(route, route[0])
  require every i in 1..at + 1 { cells[route[i]] != :clay }
  claim marks[route[at]] == marks[route[1]]
  decreases at

  if at > 1 { route_is_marked_whole(cells, marks, route, at - 1) }
}

proof fn channel_is_marked_whole(
  layout: Layout,
  cells: Cells,
  marks: Marks,
  number: Int,
  cell: Cell,
) {
  require is_sealed(cells, marks) and has_whole_extras(cells, layout.cells)
  require 0 <= number < layout.channels.size and cells[cell] != :clay
  require layout.cells[cell] == layout.channels[number].kind.fill(number)
  claim marks[cell] == marks[layout.channels[number].route[1]]

  route = layout.channels[number].route
  prove every at in 0..route.size {
    if route[at] == cell { marks[cell] == marks[route[1]] }
  } by {
    route_is_marked_whole(cells, marks, route, at)
  }
}

pub proof fn extras_are_marked_whole(layout: Layout, cells: Cells, marks: Marks) {
  require has_whole_cup(layout.cells) and has_whole_extras(cells, layout.cells)
  require every cell: Cell { cells[cell] == :clay or cells[cell] == layout.cells[cell] }
  require is_sealed(cells, marks)
  claim every a: Cell {
    every b: Cell {
      if cells[a] == cells[b] and cells[a] is :cup | :feed(_) | :vent(_) { marks[a] == marks[b] }
    }
  }

  prove every cell: Cell {
    if cells[cell] == :cup { marks[cell] == marks[spout] }
  } by {
    cup_is_marked_whole(cells, marks, cell)
  }

  prove every number in 0..layout.channels.size {
    every cell: Cell {
      if cells[cell] == layout.channels[number].kind.fill(number) {
        marks[cell] == marks[layout.channels[number].route[1]]
      }
    }
  } by {
    channel_is_marked_whole(layout, cells, marks, number, cell)
  }
}

// Each channel stands on something lower, so going down from one ends in the wax or the cup.
proof fn channels_are_marked(layout: Layout, marks: Marks, cell: Cell) {
  require is_sealed(layout.cells, marks) and layout.cells[cell] != :clay
  require every other: Cell {
    if layout.cells[other] is :wax | :cup { marks[other] }
  }

  claim marks[cell]
  decreases rows - row_of(cell)

  if layout.cells[cell] is :feed(number) | :vent(number) {
    channels_are_marked(layout, marks, layout.channels[number].route[0])
    channel_is_marked_whole(layout, layout.cells, marks, number, cell)
  }
}

pub proof fn cup_is_held(cells: Cells, drawn: List<WaxCell>) {
  require has_whole_cup(cells) and not drawn.is_empty() and is_fed(cells, drawn[0])
  require every cell in drawn { cells[cell] == :wax }
  claim every cell: Cell {
    if cells[cell] == :cup { is_held_by(cells, drawn, cell) }
  }

  (held, _) = find_pieces(cells, drawn)
  fed_is_joined(cells, drawn[0])
  prove every cell: Cell {
    if cells[cell] == :cup { held[cell] }
  } by {
    cup_is_marked_whole(cells, held, cell)
  }
}

// A feed starts in the wax, so it's held whenever it's there.
pub proof fn feed_is_held(mold: Mold, cells: Cells, number: Int) {
  require 0 <= number < mold.layout.channels.size and mold.layout.channels[number].kind == :feed
  require has_whole_extras(cells, mold.layout.cells)
  require every cell: Cell {
    if mold.layout.cells[cell] is :wax or mold.layout.cells[cell] == :feed(number) {
      cells[cell] == mold.layout.cells[cell]
    }
  }

  claim every cell: Cell {
    if mold.layout.cells[cell] == :feed(number) { is_held_by(cells, mold.drawn, cell) }
  }

  (held, _) = find_pieces(cells, mold.drawn)
  prove every cell: Cell {
    if mold.layout.cells[cell] == :feed(number) { held[cell] }
  } by {
    channel_is_marked_whole(mold.layout, cells, held, number, cell)
  }
}

// All that's poured is joined to the ornament.
pub proof fn pour_is_held(mold: Mold) {
  require not mold.drawn.is_empty()
  claim is_all_held(mold.layout.cells, mold.drawn)

  cells = mold.layout.cells
  (held, _) = find_pieces(cells, mold.drawn)
  cup_is_held(cells, mold.drawn)
  prove every cell: Cell {
    if cells[cell] != :clay { held[cell] }
  } by {
    channels_are_marked(mold.layout, held, cell)
  }
}
