// The steps of the work, and how the animated ones share out their time.

// The steps that take no seconds are the visitor's own.
pub table Step | label: Str | seconds: F64 {
  wax          | "Wax"      | 0.0
  clay         | "Clay"     | 4.0
  fire         | "Fire"     | 6.0
  pour         | "Pour"     | 9.0
  shatter      | "Break"    | 5.0
  clip         | "Clip"     | 0.0
}

pub const total_seconds = Step.all.sum(step => step.seconds)

// The step that's under way this long after the wax is done, and how far it has got, from 0 to 1.
pub fn step_at(seconds: F64) -> (Step, F64) {
  var left = seconds
  for step in Step.all {
    if left < step.seconds { return (step, left / step.seconds) }
    left -= step.seconds
  }

  (:clip, 0.0)
}

// Goes from 0 to 1 as `progress` goes from `start` to `end`.
pub fn ramp(progress: F64, start: F64, end: F64) -> F64 {
  ((progress - start) / (end - start)).clamp(0.0, 1.0)
}

// A ramp that starts and stops gently.
pub fn ease(progress: F64, start: F64, end: F64) -> F64 {
  share = ramp(progress, start, end)
  share * share * (3.0 - 2.0 * share)
}
