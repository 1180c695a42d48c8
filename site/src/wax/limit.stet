// How much wax the board can hold.
import ../geometry { length_of }
import ./thread { Thread, board_radius }

const board_width = 2.0 * board_radius
const max_widths = 200.0

// Lengths that come to exactly the limit can add up to a hair more in floats.
const rounding_error = 0.000001

pub fn total_length(threads: [Thread]) -> F64 { threads.sum(thread => length_of(thread.points)) }

// The design that a stroke leaves, or none if the stroke is refused.
pub fn after_stroke(kept: List<Thread>, laid: List<Thread>) -> List<Thread>? {
  // A stroke is taken whole, and loses none of the threads that it should keep.
  claim if result is some(design) { identical(design, kept + laid) }

  // No stroke adds wax beyond 200 widths of 880.
  claim if result is some(design) and design.size > kept.size {
    total_length(design) <= 176_000.000001
  }

  // Nothing else is refused, so a design that's over the limit can still be lifted from.
  claim if laid.is_empty() or total_length(kept + laid) <= 176_000.0 { result is not none }

  design = kept + laid
  fits = total_length(design) <= max_widths * board_width + rounding_error
  if fits or laid.is_empty() { design } else { none }
}
