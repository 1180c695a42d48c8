// A mold that's ready for the bronze. The pour takes a Mold, so it can't begin without these rules.
import ./feed_lemmas { stays_fed }
import ./feeds { add_feeds }
import ./grid { cell_count }
import ./layout { ChannelKind, Layout }
import ./passages { WaxCell, is_fed, spout }
import ./vents { add_vents, breathes_before, lists_its_vents, needs_its_vents }

pub type Mold { pub readonly drawn: List<WaxCell>, pub readonly layout: Layout }
  // No channel takes the place of wax that the person drew.
  claim every cell in @drawn { @layout.cells[cell] == :wax }
  // Every piece of wax is connected to the pouring cup.
  claim @layout.cells[spout] == :cup and every cell in @drawn { is_fed(@layout.cells, cell) }
  // A vent is added only where air has no rising path out.
  claim lists_its_vents(@layout) and needs_its_vents(@layout)
  // No air is left trapped, whether in the ornament or in a channel.
  claim breathes_before(@layout, cell_count)

pub fn Mold.new(take drawn: List<WaxCell>) -> Mold {
  claim result.drawn == old drawn

  var layout = Layout(drawn)

  // Air can leave by a feed too, so the feeds have to come first.
  add_feeds(edit layout)
  spec fed = layout.cells
  add_vents(edit layout)
  proof stays_fed(fed, layout.cells)
  Mold { drawn, layout }
}

pub fn Mold.count(self, kind: ChannelKind) -> Int {
  @layout.channels.count(channel => channel.kind == kind)
}
