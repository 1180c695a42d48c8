import math { tau }
import random
import ../wax/designs { brush_mold }

// All of the extras, none of them, and about half.
fn choices_left_on(targets: [Target], seed: u32) -> List<Set<Extra>> {
  var rng = random.new(seed)
  extras = targets.map(target => target.extra)
  [Set.of(extras), Set(), Set.of(extras.filter(_ => rng.chance(0.5)))]
}

// The keyboard aims at the rings too, so an extra that failed this could be out of its reach.
test "touching an extra's ring picks that extra, however crowded the casting is" (seed: u32) {
  targets = targets_of(brush_mold(seed))
  for still_on in choices_left_on(targets, seed) {
    for target in targets {
      expect extra_at(targets, still_on, target.middle()) == target.extra
    }
  }
}

// A ring is painted out to 16.5 from its middle.
test "a touch that's on or in just one ring picks that ring's extra" (seed: u32) {
  targets = targets_of(brush_mold(seed))
  choices = choices_left_on(targets, seed)
  for target in targets {
    for step in 0..12 {
      touch = target.middle().moved(tau * F64(step) / 12.0, if step % 3 == 0 { 8.0 } else { 16.0 })
      if targets.count(other => other.middle().distance_to(touch) <= 16.5) > 1 { continue }
      for still_on in choices { expect extra_at(targets, still_on, touch) == target.extra }
    }
  }
}

const left = Extra.channel(0)
const right = Extra.channel(1)

// Two upright vents, whose rings are at y = 200.
fn vents_at(left_x: F64, right_x: F64) -> List<Target> {
  [(left, left_x), (right, right_x)].map(((extra, x)) => {
    Target { extra, kind: :vent, line: [Point(x, 0), Point(x, 400)] }
  })
}

test "an extra that's off is reached from the middle of its ring, and not from where it ran" {
  vents = vents_at(100, 300)
  expect extra_at(vents, Set.of([left]), Point(100, 50)) == left
  expect extra_at(vents, Set(), Point(100, 50)) is none
  expect extra_at(vents, Set(), Point(134, 200)) == left
  expect extra_at(vents, Set(), Point(134.5, 200)) is none
}

test "a dashed ring keeps a touch that's inside it, even from a nearer extra that's on" {
  passing = Target { extra: right, kind: :vent, line: [Point(116, 0), Point(116, 800)] }
  vents = vents_at(100, 300)[..1] + [passing]
  expect extra_at(vents, Set.of([right]), Point(116, 200)) == left
  expect extra_at(vents, Set.of([right]), Point(117, 200)) == right
}

test "the nearer wins, inside the rings or between them, and on a tie the one that's on" {
  gap = each(10.0, 25.0)
  vents = vents_at(100.0 - gap, 100.0 + gap)
  on = each(left, right)
  expect extra_at(vents, Set.of([on]), Point(99, 200)) == left
  expect extra_at(vents, Set.of([on]), Point(101, 200)) == right
  expect extra_at(vents, Set.of([on]), Point(100, 200)) == on
}
