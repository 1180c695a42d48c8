// The parts of a casting that the person didn't draw: the cup, the feeds and the vents.
import ./layout { ChannelKind }
import ./mold { Mold }
import ./passages { Fill }

// A channel goes by its number in the mold.
pub type Extra = cup | channel(Int)

// The cup, and then the channels in the order that they were added, which has the feeds first.
pub fn extras_of(mold: Mold) -> List<Extra> {
  [Extra.cup] + List.filled_by(mold.layout.channels.size, number => Extra.channel(number))
}

// Whether the extra is a channel of this kind in the mold.
pub fn Extra.is_a(self, kind: ChannelKind, mold: Mold) -> Bool {
  self is :channel(number)
    and 0 <= number < mold.layout.channels.size
    and mold.layout.channels[number].kind == kind
}

pub fn extra_in(fill: Fill) -> Extra? {
  match fill {
    :feed(number) | :vent(number) => :channel(number)
    :cup => :cup
    :clay | :wax => none
  }
}
