// A mold that's ready for the bronze. The pour takes a Mold, so it can't begin without these rules.
import ./feed_lemmas { stays_fed }
import ./feeds { add_feeds }
import ./grid { Cell }
import ./layout { Channel, ChannelKind, Layout, has_no_stray_wax, has_whole_cup, is_in_cup }
import ./passages { WaxCell, is_fed, spout }
import ./pieces { find_pieces, only_wax, piece_count }
import ./vents { add_vents, has_no_spare_vent, traps_no_air }

pub type Mold { pub readonly drawn: List<WaxCell>, pub readonly layout: Layout }
  // No channel takes the place of wax that the person drew.
  claim every cell in @drawn { @layout.cells[cell] == :wax }
  // All the wax was drawn, and the cup is just the cone at the top.
  claim has_no_stray_wax(@layout.cells, @drawn) and has_whole_cup(@layout.cells)
  // Nothing is fed or vented by a way that the page doesn't draw, and nothing it draws is blocked.
  claim every cell: Cell {
    (@layout.cells[cell] != :clay) == is_shown(@drawn, @layout.channels, cell)
  }
  // Every piece of wax is connected to the pouring cup.
  claim @layout.cells[spout] == :cup and every cell in @drawn { is_fed(@layout.cells, cell) }
  // A vent is added only where air has no rising path out, even by all the other channels.
  claim has_no_spare_vent(@layout)
  // No air is left trapped, whether in the ornament or in a channel.
  claim traps_no_air(@layout.cells)

spec fn is_shown(drawn: [WaxCell], channels: [Channel], cell: Cell) -> Bool {
  is_in_cup(cell)
    or (any wax in drawn { wax == cell })
    or (any channel in channels { channel.route.has(cell) })
}

pub fn Mold.new(take drawn: List<WaxCell>) -> Mold {
  claim result.drawn == old drawn
  claim never panics
  claim terminates

  var layout = Layout(drawn)

  // Air can leave by a feed too, so the feeds have to come first.
  add_feeds(edit layout)
  spec fed = layout.cells
  add_vents(edit layout)

  // The vents only take clay away, so they cut nothing off from the cup.
  proof stays_fed(fed, layout.cells)
  Mold { drawn, layout }
}

pub fn Mold.count(self, kind: ChannelKind) -> Int {
  @layout.channels.count(channel => channel.kind == kind)
}

// How many pieces the ornament will be once everything is clipped.
pub fn Mold.count_pieces(self) -> Int {
  claim result == piece_count(only_wax(@drawn), @drawn)

  find_pieces(only_wax(@drawn), @drawn).1
}
