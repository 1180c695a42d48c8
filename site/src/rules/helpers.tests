import ./grid { cell_at }
import ./passages { WaxCell }

// The cells under each # of a picture whose top left corner is at the given place.
pub fn sketch(left: Int, top: Int, lines: [Str]) -> List<WaxCell> {
  var drawn = List<WaxCell>()
  for down, line in lines {
    for across, mark in line.bytes {
      if mark == '#' { drawn.push(cell_at(left + across, top + down)) }
    }
  }

  drawn
}

type Offset = Int where 0 <= it < 24

// A straight thread. Generated ones share a small patch of the mold, so that they often meet.
pub data Bar { across: Offset, down: Offset, length: Offset, is_upright: Bool }

pub fn cells_of_bars(bars: [Bar]) -> List<WaxCell> {
  var drawn = List<WaxCell>()
  for bar in bars {
    for along in 0..=bar.length / 2 {
      (across, down) = if bar.is_upright { (0, along) } else { (along, 0) }
      drawn.push(cell_at(30 + bar.across + across, 18 + bar.down + down))
    }
  }

  drawn
}
