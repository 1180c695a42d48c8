import ../wax/designs { brush_mold }

// The keyboard aims at the rings too, so an extra that failed this could be out of its reach.
test "touching an extra's ring picks that extra, however crowded the casting is" (seed: u32) {
  targets = targets_of(brush_mold(seed))
  for target in targets { expect extra_at(targets, target.middle()) == target.extra }
}
