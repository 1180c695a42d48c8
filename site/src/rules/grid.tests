expect neighbors(cell_at(3, 2)) == [cell_at(3, 1), cell_at(2, 2), cell_at(4, 2), cell_at(3, 3)]
expect neighbors(cell_at(0, 0)) == [cell_at(1, 0), cell_at(0, 1)]
expect neighbors(cell_at(124, 139)) == [cell_at(124, 138), cell_at(123, 139)]

test "the end of a row doesn't touch the start of the next" {
  expect not are_touching(cell_at(124, 5), cell_at(0, 6))
}

test "air goes up or sideways, and never down or across a corner" {
  from = cell_at(9, 9)
  expect is_rising_step(from, cell_at(9, 8)) and is_rising_step(from, cell_at(8, 9))
  expect not is_rising_step(from, cell_at(9, 10)) and not is_rising_step(from, cell_at(8, 8))
}
