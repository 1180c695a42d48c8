// Where the clippers can get at each extra.
import ../geometry { Point, center_of }
import ../rules/casting { Extra }
import ../rules/layout { ChannelKind }
import ../rules/mold { Mold }
import ../rules/passages { spout }
import ./rods { channel_line, cup_rods }

// This is wide enough for a fingertip on a phone.
const reach = 34.0

pub const ring_radius = 13.0
pub const ring_width = 7.0

// The cup is marked in the color of a feed, and its line is just the middle of its ring.
pub data Target { extra: Extra, kind: ChannelKind, line: List<Point> }

pub fn targets_of(mold: Mold) -> List<Target> {
  cup_line = [Point(center_of(spout).x, 32)]
  var targets: List<Target> = [Target { extra: :cup, kind: :feed, line: cup_line }]
  for number, channel in mold.layout.channels {
    targets.push(Target {
      extra: :channel(number),
      kind: channel.kind,
      line: channel_line(channel),
    })
  }

  targets
}

pub fn Target.middle(self) -> Point {
  @line[(@line.size - 1) / 2].toward(@line[@line.size / 2], 0.5)
}

// The extra whose ring the point is in, or else the nearest that's within reach. All that's left of
// one that's off is its ring, and it loses a tie with one that's on.
pub fn extra_at(targets: [Target], still_on: Set<Extra>, point: Point) -> Extra? {
  ringed = nearest_within(ring_radius + ring_width / 2.0, targets, still_on, target => {
    point.distance_to(target.middle())
  })

  ringed else nearest_within(reach, targets, still_on, target => {
    if still_on.has(target.extra) {
      target.gap_to(point)
    } else {
      point.distance_to(target.middle())
    }
  })
}

// A channel is measured from its line, and the cup from its painted edge. So the gap is negative on
// the cup, where no channel can be nearer.
fn Target.gap_to(self, point: Point) -> F64 {
  if @extra != :cup { return point.distance_to_line(@line) }
  gaps = cup_rods().map(rod => point.distance_to_segment(rod.from, rod.to) - rod.radius)
  gaps.min() else panic("the cup has rods")
}

fn nearest_within(
  limit: F64,
  targets: [Target],
  still_on: Set<Extra>,
  distance_to: fn(Target) -> F64,
) -> Extra? {
  nearest = try targets.min_by(target => (distance_to(target), not still_on.has(target.extra)))
  if distance_to(nearest) <= limit { nearest.extra } else { none }
}
