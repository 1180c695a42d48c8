// Which pieces of an ornament the board warns about.
import ./flood { Marks, no_marks }
import ./grid { Cell, column_of, neighbors, row_of }
import ./passages { WaxCell }

// The cells of each separate piece.
pub fn list_pieces(drawn: [WaxCell]) -> List<List<Cell>> {
  var is_left: Marks = no_marks(), pieces = List<List<Cell>>()
  for cell in drawn { is_left[cell] = true }
  for start in drawn {
    var piece = List<Cell>(), pending: List<Cell> = [start]
    while pending.pop() is some(cell) {
      if not is_left[cell] { continue }
      is_left[cell] = false
      piece.push(cell)
      pending.extend(neighbors(cell))
    }

    if not piece.is_empty() { pieces.push(piece) }
  }

  pieces
}

// Every piece but the one with most wax. On a tie that's the highest, and then the leftmost.
pub fn loose_pieces(drawn: [WaxCell]) -> List<List<Cell>> {
  ranked = list_pieces(drawn).sorted_by(rank)
  ranked[min(ranked.size, 1)..]
}

fn rank(piece: [Cell]) -> (Int, Int, Int) {
  top = piece.map(row_of).min() else panic("a piece has a cell")
  left = piece.map(column_of).min() else panic("a piece has a cell")
  (-piece.size, top, left)
}
