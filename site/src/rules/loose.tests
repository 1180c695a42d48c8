import ./grid { cell_at }
import ./helpers { sketch }

// The first cell of each loose piece of a picture whose top left corner is at column 60, row 40.
fn loose_in(lines: [Str]) -> List<Cell> {
  loose_pieces(sketch(60, 40, lines)).filter_map(piece => piece.min()).sorted()
}

expect loose_in([]).is_empty()
expect loose_in(["#.#", "###"]).is_empty()

test "the piece with most wax isn't loose, wherever it is" {
  expect loose_in(["#..#", "....", ".###"]) == [cell_at(60, 40), cell_at(63, 40)]
}

test "on a tie the highest isn't loose, though another is farther left" {
  expect loose_in(["...#", "##.#"]) == [cell_at(60, 41)]
}

test "of two that are as large and as high, the one that reaches farther left isn't loose" {
  expect loose_in(["##.##"]) == [cell_at(63, 40)]
  expect loose_in([".####.#", ".####.#", ".###..#", "......#", "#######"]) == [cell_at(61, 40)]
}
