// A mold that's still being planned, so it doesn't keep the rules yet.
import ./grid { Cell, cell_count, column_of, columns, row_of }
import ./passages { Cells, Fill, WaxCell, is_fed, spout }
import ./route { climbs_through }

pub type ChannelKind = feed | vent

// The route runs upward. It starts in the cell that needed the channel, which is called its foot,
// and ends in the cell that it joins or at the top of the mold.
pub data Channel { kind: ChannelKind, route: List<Cell> } where route.size >= 2

pub fn ChannelKind.fill(self, number: Int) -> Fill {
  match self {
    :feed => :feed(number)
    :vent => :vent(number)
  }
}

// The rules are about the cells, but the page draws the list of channels. So the two have to agree.
pub type Layout { pub readonly cells: Cells, pub readonly channels: List<Channel> }
  // Each cell of a feed or a vent is on the route of a listed channel of that kind.
  claim every cell: Cell {
    if @cells[cell] is :feed(number) | :vent(number) {
      0 <= number < @channels.size
        and (@channels[number].kind == :vent) == (@cells[cell] is :vent(_))
        and @channels[number].route.has(cell)
    }
  }
  // Each listed route is unbroken and hollow.
  claim every number, channel in @channels {
    climbs_through(@cells, channel.route, channel.kind.fill(number))
      and every cell in channel.route { @cells[cell] != :clay }
  }
  // Each feed starts in the wax.
  claim every channel in @channels {
    if channel.kind == :feed { @cells[channel.route[0]] == :wax }
  }

pub spec fn has_no_stray_wax(cells: Cells, drawn: [WaxCell]) -> Bool {
  every cell: Cell {
    if cells[cell] == :wax {
      any wax in drawn { wax == cell }
    }
  }
}

pub spec fn has_whole_cup(cells: Cells) -> Bool {
  every cell: Cell { (cells[cell] == :cup) == is_in_cup(cell) }
}

// The cup and the wax, with no channels.
pub fn Layout.new(drawn: [WaxCell]) -> Layout {
  claim result.channels.is_empty() and result.cells[spout] == :cup
  claim every cell: Cell { result.cells[cell] is :clay | :wax | :cup }
  claim every cell in drawn { result.cells[cell] == :wax }
  claim has_no_stray_wax(result.cells, drawn) and has_whole_cup(result.cells)

  var cells: Cells = List.filled(cell_count, Fill.clay)
  for cell in 0..cell_count {
    if is_in_cup(cell) { cells[cell] = :cup }
  }

  for cell in drawn { cells[cell] = :wax }
  Layout { cells, channels: [] }
}

// The cup is a cone that narrows to the spout.
pub fn is_in_cup(cell: Cell) -> Bool {
  (column_of(cell) - column_of(spout)).abs() <= row_of(spout) - row_of(cell)
}

// Adds a channel, which takes only the cells on its route that were clay.
pub fn Layout.dig(edit self, channel: Channel) {
  proved require climbs_through(@cells, channel.route, :clay)

  // A feed starts in the wax, so that the ornament holds it, and only where bronze can't reach yet.
  proved require if channel.kind == :feed {
    @cells[channel.route[0]] == :wax and not is_fed(@cells, channel.route[0])
  }

  spec fill = channel.kind.fill(old @channels.size)
  claim @channels == old @channels + [channel]
  claim every cell: Cell {
    @cells[cell]
      == if (old @cells)[cell] == :clay and channel.route.has(cell) {
        fill
      } else {
        (old @cells)[cell]
      }
  }

  for cell in channel.route {
    if @cells[cell] == :clay { @cells[cell] = channel.kind.fill(@channels.size) }
  }

  @channels.push(channel)
}

// The last of the hollow cells that go on from `first` along its row.
pub fn end_of_run(cells: Cells, first: Cell) -> Cell {
  require cells[first] != :clay
  claim first <= result and row_of(result) == row_of(first)
  claim every cell in first..result + 1 { cells[cell] != :clay }
  claim column_of(result) == columns - 1 or cells[result + 1] == :clay

  var last = first
  while column_of(last) < columns - 1 and cells[last + 1] != :clay { last += 1 }
  last
}
