import ./grid { cell_at }
import ./helpers { sketch }
import ./layout { Layout }

fn count_in(drawn: [WaxCell]) -> Int { find_pieces(Layout(drawn).cells, drawn).1 }

expect count_in([]) == 0

test "arms that only meet lower down are one piece" {
  expect count_in(sketch(60, 40, ["#.#.#", "#.#.#", "#####"])) == 1
}

test "neither a corner nor the end of a row joins two pieces" {
  expect count_in(sketch(60, 40, ["#.#", ".#."])) == 3
  expect count_in([cell_at(124, 40), cell_at(0, 41)]) == 2
}

test "cells that are repeated or out of order make no more pieces" {
  drawn = sketch(60, 40, ["##.#", "#..#"])
  expect count_in(drawn.reversed() + drawn) == 2
}
