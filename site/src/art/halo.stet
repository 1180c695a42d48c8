// A halo is the dashed line that's drawn round a loose piece.
import ../geometry { Point, cell_size, steadied }
import ../rules/grid { Cell, column_of, row_of }

// A column and a row, which may be off the grid. It stands for a square or its top left corner.
type Place = (Int, Int)

// Closed loops that keep about two cells from the piece, outside it and in its openings.
pub fn halo_of(piece: [Cell]) -> List<List<Point>> {
  var edges = edges_of(widened(piece)), loops = List<List<Point>>()
  for start in edges.keys() {
    var corners = List<Point>(), at = start
    while edges.get_or_insert(at, []).pop() is some(next) {
      corners.push(Point(F64(at.0) * cell_size, F64(at.1) * cell_size))
      at = next
    }

    if not corners.is_empty() { loops.push(smoothed(corners)) }
  }

  loops
}

fn widened(piece: [Cell]) -> Set<Place> {
  var squares = Set<Place>()
  for cell in piece {
    for down in -2..=2 {
      reach = min(3 - down.abs(), 2)
      for across in -reach..=reach { squares.add((column_of(cell) + across, row_of(cell) + down)) }
    }
  }

  squares
}

// The corners that come next after each corner, going clockwise round the squares.
fn edges_of(squares: Set<Place>) -> Map<Place, List<Place>> {
  var edges = Map<Place, List<Place>>()
  for (x, y) in squares {
    corners = [(x, y), (x + 1, y), (x + 1, y + 1), (x, y + 1)]
    for side, beyond in [(x, y - 1), (x + 1, y), (x, y + 1), (x - 1, y)] {
      if not squares.has(beyond) {
        edges.get_or_insert(corners[side], []).push(corners[(side + 1) % 4])
      }
    }
  }

  edges
}

// A line's ends aren't steadied, so this goes round three times and keeps the middle lap.
fn smoothed(corners: List<Point>) -> List<Point> {
  steadied(corners + corners + corners, 6)[corners.size..=2 * corners.size]
}
