// How much wax and cutting the board can hold.
import ../geometry { length_of }
import ./backing { Cut }
import ./design { Design }
import ./thread { Thread }
import ./board { board_radius }

const board_width = 2.0 * board_radius
const max_widths = 200.0

// Lengths that come to exactly the limit can add up to a hair more in floats.
const rounding_error = 0.000001

pub fn total_length(threads: [Thread]) -> F64 { threads.sum(thread => length_of(thread.points)) }

fn used_length(design: Design) -> F64 {
  total_length(design.threads) + design.cuts().sum(cut => length_of(cut.points))
}

// The design that a stroke leaves, or none if the stroke is refused.
pub fn after_stroke(kept: Design, laid: List<Thread>, cut: List<Cut>) -> Design? {
  // A stroke is taken whole, and loses none of the threads or cuts that it should keep.
  claim if result is some(design) {
    identical(design.threads, kept.threads + laid)
      and design.outline() == kept.outline()
      and (kept.backing is none or identical(design.cuts(), kept.cuts() + cut))
  }

  // No stroke adds wax or cuts beyond 200 widths of 880.
  claim if result is some(design) and laid.size + cut.size > 0 {
    used_length(design) <= 176_000.000001
  }

  // Nothing else is refused, so a design that's over the limit can still be lifted from.
  spec wanted = kept.with_parts(kept.threads + laid, kept.cuts() + cut)
  claim if laid.size + cut.size == 0 or used_length(wanted) <= 176_000.0 { result is not none }

  design = kept.with_parts(kept.threads + laid, kept.cuts() + cut)
  fits = used_length(design) <= max_widths * board_width + rounding_error
  if fits or (laid.is_empty() and cut.is_empty()) { design } else { none }
}
