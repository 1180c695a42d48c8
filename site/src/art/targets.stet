// Where the clippers can get at each extra.
import ../geometry { Point, center_of }
import ../rules/extras { Extra, extras_of }
import ../rules/layout { ChannelKind }
import ../rules/mold { Mold }
import ../rules/passages { spout }
import ./rods { Rod, channel_line, cup_rods, rods_along }
import ./tones { Tones, cup_tones, tones_of }

// This is wide enough for a fingertip on a phone.
const reach = 34.0

pub const ring_radius = 13.0
pub const ring_width = 7.0

// This is a little above the middle of the cup, where it's wide enough for the whole ring.
const cup_ring_middle = Point(center_of(spout).x, 32)

// `middle` is that of the extra's ring. A touch is measured from `body` while the extra is on, and
// any `lit_line` lights up when the clippers are on it.
pub data Target {
  extra: Extra,
  tones: Tones,
  middle: Point,
  body: List<Rod>,
  lit_line: List<Point>? = none,
}

pub fn targets_of(mold: Mold) -> List<Target> {
  extras_of(mold).map(extra => match extra {
    :cup => Target { extra, tones: cup_tones, middle: cup_ring_middle, body: cup_rods() }
    :channel(number) => {
      channel = mold.layout.channels[number]
      channel_target(extra, channel.kind, channel_line(channel))
    }
  })
}

// A channel is measured from its line and not its edge. So the gap to one is never negative, as it
// is on the cup, and no channel takes a touch from there.
fn channel_target(extra: Extra, kind: ChannelKind, line: List<Point>) -> Target {
  middle = line[(line.size - 1) / 2].toward(line[line.size / 2], 0.5)
  Target { extra, tones: tones_of(kind), middle, body: rods_along(line, 0), lit_line: line }
}

// The extra whose ring the point is in, or else the nearest that's within reach. All that's left of
// one that's off is its ring, and it loses a tie with one that's on.
pub fn extra_at(targets: [Target], still_on: Set<Extra>, point: Point) -> Extra? {
  ringed = nearest_within(ring_radius + ring_width / 2.0, targets, still_on, target => {
    point.distance_to(target.middle)
  })

  ringed else nearest_within(reach, targets, still_on, target => {
    if still_on.has(target.extra) { target.gap_to(point) } else { point.distance_to(target.middle) }
  })
}

fn Target.gap_to(self, point: Point) -> F64 {
  gaps = @body.map(rod => point.distance_to_segment(rod.from, rod.to) - rod.radius)
  gaps.min() else panic("a target has a body")
}

fn nearest_within(
  limit: F64,
  targets: [Target],
  still_on: Set<Extra>,
  distance_to: fn(Target) -> F64,
) -> Extra? {
  nearest = try targets.min_by(target => (distance_to(target), not still_on.has(target.extra)))
  if distance_to(nearest) <= limit { nearest.extra } else { none }
}
