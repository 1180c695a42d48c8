import math { tau }
import random
import ../wax/generators { brush_mold }
import ./relief { shade }
import ./rods { cup_rods }

// All of the extras, none of them, and about half.
fn choices_left_on(targets: [Target], seed: u32) -> List<Set<Extra>> {
  var rng = random.new(seed)
  extras = targets.map(target => target.extra)
  [Set.of(extras), Set(), Set.of(extras.filter(_ => rng.chance(0.5)))]
}

// The keyboard aims at the rings too, so an extra that failed this could be out of its reach.
test "touching an extra's ring picks that extra, however crowded the casting is" (seed: u32) {
  targets = targets_of(brush_mold(seed))
  for still_on in choices_left_on(targets, seed) {
    for target in targets {
      expect extra_at(targets, still_on, target.middle) == target.extra
    }
  }
}

// A ring is painted out to 16.5 from its middle.
test "a touch that's on or in just one ring picks that ring's extra" (seed: u32) {
  targets = targets_of(brush_mold(seed))
  choices = choices_left_on(targets, seed)
  for target in targets {
    for step in 0..12 {
      touch = target.middle.moved(tau * F64(step) / 12.0, if step % 3 == 0 { 8.0 } else { 16.0 })
      if targets.count(other => other.middle.distance_to(touch) <= 16.5) > 1 { continue }
      for still_on in choices { expect extra_at(targets, still_on, touch) == target.extra }
    }
  }
}

// The middles of the pixels that the cup's picture covers.
fn painted_cup() -> List<Point> {
  picture = shade(cup_rods(), :bronze)
  frame = picture.frame
  var places = List<Point>()
  for at, pixel in picture.pixels.chunks(4) {
    (x, y) = (frame.left + at % frame.width, frame.top + at / frame.width)
    if pixel[3] == 255 { places.push(Point(F64(x) + 0.5, F64(y) + 0.5)) }
  }

  places
}

const cup_pixels = painted_cup()

fn is_ringed(targets: [Target], touch: Point) -> Bool {
  targets.any(target => target.middle.distance_to(touch) <= 16.5)
}

test "outside the rings, a touch on any pixel of the cup picks it, whatever runs into it" (
  seed: u32,
) {
  targets = targets_of(brush_mold(seed))
    .filter(target => target.body.any(rod => min(rod.from.y, rod.to.y) < 120.0))
  still_on = Set.of(targets.map(target => target.extra))
  for at in Int(seed % 7)..cup_pixels.size by 7 {
    if is_ringed(targets, cup_pixels[at]) { continue }
    expect extra_at(targets, still_on, cup_pixels[at]) == Extra.cup
  }
}

// Whole pixels give the cup's edge to within one and a half.
test "the cup is reached from its painted edge while it's on, and else from its ring" (seed: u32) {
  mold = brush_mold(seed)
  (targets, lines) = (targets_of(mold), mold.layout.channels.map(channel_line))
  var rng = random.new(seed)
  for still_on in choices_left_on(targets, seed) {
    for _ in 0..40 {
      touch = Point(370.0 + 260.0 * rng.float(), 140.0 * rng.float() - 10.0)
      if is_ringed(targets, touch) { continue }
      gaps = targets.map(target => {
        if not still_on.has(target.extra) { return touch.distance_to(target.middle) }
        if target.extra is :channel(number) { return touch.distance_to_line(lines[number]) }
        cup_pixels.map(pixel => touch.distance_to(pixel)).min() else panic("the cup is painted")
      })

      rival = min(gaps[1..].min() else panic("a design has a feed"), 34.0)
      if gaps[0].is_near(rival, 1.5) { continue }
      expect (extra_at(targets, still_on, touch) == Extra.cup) == (gaps[0] < rival)
    }
  }
}

const left = Extra.channel(0)
const right = Extra.channel(1)

// Two upright vents, whose rings are at y = 200.
fn vents_at(left_x: F64, right_x: F64) -> List<Target> {
  [(left, left_x), (right, right_x)].map(((extra, x)) => {
    channel_target(extra, :vent, [Point(x, 0), Point(x, 400)])
  })
}

test "an extra that's off is reached from the middle of its ring, and not from where it ran" {
  vents = vents_at(100, 300)
  expect extra_at(vents, Set.of([left]), Point(100, 50)) == left
  expect extra_at(vents, Set(), Point(100, 50)) is none
  expect extra_at(vents, Set(), Point(134, 200)) == left
  expect extra_at(vents, Set(), Point(134.5, 200)) is none
}

test "a dashed ring keeps a touch that's inside it, even from a nearer extra that's on" {
  passing = channel_target(right, :vent, [Point(116, 0), Point(116, 800)])
  vents = vents_at(100, 300)[..1] + [passing]
  expect extra_at(vents, Set.of([right]), Point(116, 200)) == left
  expect extra_at(vents, Set.of([right]), Point(117, 200)) == right
}

test "the nearer wins, inside the rings or between them, and on a tie the one that's on" {
  gap = each(10.0, 25.0)
  vents = vents_at(100.0 - gap, 100.0 + gap)
  on = each(left, right)
  expect extra_at(vents, Set.of([on]), Point(99, 200)) == left
  expect extra_at(vents, Set.of([on]), Point(101, 200)) == right
  expect extra_at(vents, Set.of([on]), Point(100, 200)) == on
}
