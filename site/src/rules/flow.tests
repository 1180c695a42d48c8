import ../wax/generators { brush_mold }
import ./grid { cell_at }
import ./helpers { Bar, cells_of_bars, sketch }

test "bronze falls to the bottom before it enters a higher branch" {
  mold = Mold(sketch(62, 40, ["#..", "##.", "#..", "###"]))
  places: List<(Int, Int)> = [(62, 40), (62, 41), (62, 42), (62, 43), (63, 43), (64, 43), (63, 41)]
  in_ornament = filling_order(mold).filter(cell => mold.layout.cells[cell] == :wax)
  expect in_ornament == places.map(((column, row)) => cell_at(column, row))
}

fn expect_filled(mold: Mold) {
  order = filling_order(mold)
  expect order.all(cell => mold.layout.cells[cell] != :clay)
  expect order.size == Set.of(order).size
  expect order.size == mold.layout.cells.count(fill => fill != :clay)
}

test "bronze fills every hollow once, and no clay" (bars: List<Bar>) {
  expect_filled(Mold(cells_of_bars(bars)))
}

test "bronze fills every hollow of a design from the brush" (seed: u32) {
  expect_filled(brush_mold(seed))
}

test "bronze starts at the spout, and always takes the lowest cell that it touches" (seed: u32) {
  mold = brush_mold(seed)
  var filled = Set<Cell>(), touched = Set.of([spout])
  for cell in filling_order(mold) {
    expect touched.has(cell) and touched.all(other => row_of(other) <= row_of(cell))
    touched.swap_remove(cell)
    filled.add(cell)
    for next in neighbors(cell) {
      if mold.layout.cells[next] != :clay and not filled.has(next) { touched.add(next) }
    }
  }

  expect touched.is_empty()
}
