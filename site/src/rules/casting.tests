import ../wax/designs { brush_mold }
import ./helpers { Bar, cells_of_bars, sketch }

fn these(extras: [Extra]) -> Set<Extra> { Set.of(extras) }

test "a piece that only a feed was holding comes loose" {
  var casting = Casting(Mold(sketch(60, 40, ["#####", "#...#", "#.#.#", "#...#", "#####"])))
  expect casting.count_pieces() == 1
  casting.clip(these([:channel(1)]))
  expect casting.count_pieces() == 2 and casting.extras() == these([:cup, :channel(0)])
}

test "the cup falls with its last feed, and a vent stays on" {
  var casting = Casting(Mold(sketch(90, 40, ["#...#", "#...#", "#####"])))
  casting.clip(these([:channel(0)]))
  expect casting.extras() == these([:channel(1)])
}

test "clipping a channel twice, or one that isn't there, changes nothing" {
  var casting = Casting(Mold(sketch(90, 40, ["#...#", "#####"])))
  casting.clip(these([:channel(1)]))
  before = copy casting
  casting.clip(these([:channel(1), :channel(2), :channel(-1)]))
  expect casting == before
}

test "clipping every channel leaves exactly what was drawn" (bars: List<Bar>) {
  mold = Mold(cells_of_bars(bars))
  var casting = Casting(mold)
  expect casting.extras().size == mold.layout.channels.size + 1
  for number in 0..mold.layout.channels.size { casting.clip(these([:channel(number)])) }
  if bars.is_empty() { return }
  expect casting.cells.count(fill => fill != :clay) == Set.of(mold.drawn).size
}

test "clipping all the extras off a design from the brush leaves what was drawn" (seed: u32) {
  mold = brush_mold(seed)
  var casting = Casting(mold)
  expect casting.extras().size == mold.layout.channels.size + 1
  casting.clip(casting.extras())
  expect casting.cells.count(fill => fill != :clay) == mold.drawn.size
}
