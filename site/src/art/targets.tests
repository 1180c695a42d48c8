import math { tau }
import ../wax/designs { brush_mold }

// The keyboard aims at the rings too, so an extra that failed this could be out of its reach.
test "touching an extra's ring picks that extra, however crowded the casting is" (seed: u32) {
  targets = targets_of(brush_mold(seed))
  for target in targets { expect extra_at(targets, target.middle()) == target.extra }
}

// A ring is painted out to 16.5 from its middle.
test "a touch that's on or in just one ring picks that ring's extra" (seed: u32) {
  targets = targets_of(brush_mold(seed))
  for target in targets {
    for step in 0..12 {
      touch = target.middle().moved(tau * F64(step) / 12.0, if step % 3 == 0 { 8.0 } else { 16.0 })
      if targets.count(other => other.middle().distance_to(touch) <= 16.5) > 1 { continue }
      expect extra_at(targets, touch) == target.extra
    }
  }
}
