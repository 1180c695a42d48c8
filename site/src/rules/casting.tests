import ./helpers { Bar, cells_of_bars, sketch }

test "a piece that only a feed was holding comes loose" {
  var casting = Casting(Mold(sketch(60, 40, ["#####", "#...#", "#.#.#", "#...#", "#####"])))
  expect casting.count_pieces() == 1
  casting.clip(1)
  expect casting.count_pieces() == 2 and casting.channels() == Set.of([0]) and casting.has_cup()
}

test "the cup falls with its last feed, and a vent stays on" {
  var casting = Casting(Mold(sketch(90, 40, ["#...#", "#...#", "#####"])))
  casting.clip(0)
  expect not casting.has_cup() and casting.channels() == Set.of([1])
}

test "clipping a channel twice, or one that isn't there, changes nothing" {
  var casting = Casting(Mold(sketch(90, 40, ["#...#", "#####"])))
  casting.clip(1)
  before = copy casting
  for number in [1, 2, -1] { casting.clip(number) }
  expect casting == before
}

test "clipping every channel leaves exactly what was drawn" (bars: List<Bar>) {
  mold = Mold(cells_of_bars(bars))
  var casting = Casting(mold)
  expect casting.channels().size == mold.layout.channels.size
  for number in 0..mold.layout.channels.size { casting.clip(number) }
  if bars.is_empty() { return }
  expect casting.cells.count(fill => fill != :clay) == Set.of(mold.drawn).size
}
