import ./helpers { Bar, cells_of_bars }
import ./pieces { find_pieces, only_wax }

test "the listed pieces are just those that the proved search finds" (bars: List<Bar>) {
  drawn = cells_of_bars(bars)
  pieces = list_pieces(drawn)
  expect pieces.size == find_pieces(only_wax(drawn), drawn).1
  expect pieces.sum(piece => piece.size) == Set.of(drawn).size
  for piece in pieces {
    (marks, _) = find_pieces(only_wax(drawn), [WaxCell(piece[0])])
    expect piece.all(cell => marks[cell]) and marks.count(mark => mark) == piece.size
  }
}
