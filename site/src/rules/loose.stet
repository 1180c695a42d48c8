// Which pieces of an ornament the board warns about, by drawing halos round them.
import ./grid { Cell, column_of, row_of }
import ./passages { WaxCell }
import ./piece_list { list_pieces }

// Every piece but the one with most wax. On a tie that's the highest, and then the leftmost.
pub fn loose_pieces(drawn: [WaxCell]) -> List<List<Cell>> {
  ranked = list_pieces(drawn).sorted_by(rank)
  ranked[min(ranked.size, 1)..]
}

fn rank(piece: [Cell]) -> (Int, Int, Int) {
  top = piece.map(row_of).min() else panic("a piece has a cell")
  left = piece.map(column_of).min() else panic("a piece has a cell")
  (-piece.size, top, left)
}
