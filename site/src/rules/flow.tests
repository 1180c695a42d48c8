import ./grid { cell_at }
import ./helpers { Bar, cells_of_bars, sketch }

test "bronze falls to the bottom before it enters a higher branch" {
  mold = Mold(sketch(62, 40, ["#..", "##.", "#..", "###"]))
  places: List<(Int, Int)> = [(62, 40), (62, 41), (62, 42), (62, 43), (63, 43), (64, 43), (63, 41)]
  in_ornament = filling_order(mold).filter(cell => mold.layout.cells[cell] == :wax)
  expect in_ornament == places.map(((column, row)) => cell_at(column, row))
}

test "bronze fills every hollow once, and no clay" (bars: List<Bar>) {
  mold = Mold(cells_of_bars(bars))
  order = filling_order(mold)
  expect order.all(cell => mold.layout.cells[cell] != :clay)
  expect order.size == Set.of(order).size
  expect order.size == mold.layout.cells.count(fill => fill != :clay)
}
