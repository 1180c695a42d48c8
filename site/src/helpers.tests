import ./grid { cell_at }
import ./passages { WaxCell }

// The cells under each # of a picture whose top left corner is at the given place.
pub fn sketch(left: Int, top: Int, lines: [Str]) -> List<WaxCell> {
  var drawn = List<WaxCell>()
  for down, line in lines {
    for across, mark in line.bytes {
      if mark == '#' { drawn.push(cell_at(left + across, top + down)) }
    }
  }

  drawn
}
