// A second search for pieces, for the pictures that need to know which cells are in which.
//
// The proved `find_pieces` gives only a count, and one set of marks for all the pieces together.
// Telling them apart with it would take a pass over the whole grid for each, and there can be
// thousands. This search isn't proved, so no count or casting rests on it. Keep the two apart,
// since the tests check one by the other.
import ./flood { Marks, no_marks }
import ./grid { Cell, neighbors }
import ./passages { WaxCell }

// The cells of each separate piece.
pub fn list_pieces(drawn: [WaxCell]) -> List<List<Cell>> {
  var is_left: Marks = no_marks(), pieces = List<List<Cell>>()
  for cell in drawn { is_left[cell] = true }
  for start in drawn {
    var piece = List<Cell>(), pending: List<Cell> = [start]
    while pending.pop() is some(cell) {
      if not is_left[cell] { continue }
      is_left[cell] = false
      piece.push(cell)
      pending.extend(neighbors(cell))
    }

    if not piece.is_empty() { pieces.push(piece) }
  }

  pieces
}
