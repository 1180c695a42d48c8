// The shape of a backing, as it's painted.
import ../wax/border { Border }
import ../wax/design { Design }

pub data Plate { border: Border }

pub fn plate_of(design: Design) -> Plate? {
  backing = try design.backing
  if design.threads.is_empty() { return none }
  Plate { border: backing.outline.around(design.threads) }
}
