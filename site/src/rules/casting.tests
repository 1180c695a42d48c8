import random
import ../wax/designs { brush_mold }
import ./grid { columns }
import ./helpers { Bar, cells_of_bars, sketch }

fn these(extras: [Extra]) -> Set<Extra> { Set.of(extras) }

test "a piece that only a feed was holding comes loose" {
  var casting = Casting(Mold(sketch(60, 40, ["#####", "#...#", "#.#.#", "#...#", "#####"])))
  expect casting.count_pieces() == 1
  casting.clip(these([:channel(1)]))
  expect casting.count_pieces() == 2 and casting.extras() == these([:cup, :channel(0)])
}

test "the cup falls with its last feed, and a vent stays on" {
  var casting = Casting(Mold(sketch(90, 40, ["#...#", "#...#", "#####"])))
  casting.clip(these([:channel(0)]))
  expect casting.extras() == these([:channel(1)])
}

test "clipping a channel twice, or one that isn't there, changes nothing" {
  var casting = Casting(Mold(sketch(90, 40, ["#...#", "#####"])))
  casting.clip(these([:channel(1)]))
  before = copy casting
  casting.clip(these([:channel(1), :channel(2), :channel(-1)]))
  expect casting == before
}

test "a feed that's put back holds its piece again, and can be clipped again" {
  var casting = Casting(Mold(sketch(60, 40, ["#####", "#...#", "#.#.#", "#...#", "#####"])))
  casting.clip(casting.extras())
  bare = copy casting
  casting.put_back_one(:channel(1))
  expect casting.count_pieces() == 1 and casting.extras() == these([:channel(1)])
  casting.clip(these([:channel(1)]))
  expect casting == bare and casting.count_pieces() == 2
}

test "the cup and the feed that it fell with come back one at a time, in either order" {
  whole = Casting(Mold(sketch(90, 40, ["#...#", "#...#", "#####"])))
  (first, second) = each((Extra.cup, Extra.channel(0)), (Extra.channel(0), Extra.cup))
  var casting = copy whole
  casting.clip(these([:channel(0)]))
  casting.put_back_one(first)
  expect casting.extras() == these([first, :channel(1)]) and casting.count_pieces() == 1
  casting.put_back_one(second)
  expect casting == whole
}

test "a cup that's put back with nothing to hold it falls at the next clip" {
  var casting = Casting(Mold(sketch(90, 40, ["#...#", "#...#", "#####"])))
  casting.clip(these([:channel(0)]))
  casting.put_back_one(:cup)
  casting.clip(these([:channel(1)]))
  expect casting.extras().is_empty()
}

test "putting back an extra that's on, or one that isn't there, changes nothing" {
  var casting = Casting(Mold(sketch(90, 40, ["#...#", "#####"])))
  casting.clip(these([:channel(1)]))
  before = copy casting
  casting.put_back_one(each(Extra.cup, Extra.channel(0), Extra.channel(2), Extra.channel(-1)))
  expect casting == before
}

test "clipping every channel leaves exactly what was drawn" (bars: List<Bar>) {
  mold = Mold(cells_of_bars(bars))
  var casting = Casting(mold)
  expect casting.extras().size == mold.layout.channels.size + 1
  for number in 0..mold.layout.channels.size { casting.clip(these([:channel(number)])) }
  if bars.is_empty() { return }
  expect casting.cells.count(fill => fill != :clay) == Set.of(mold.drawn).size
}

test "clipping all the extras off a design from the brush leaves what was drawn" (seed: u32) {
  mold = brush_mold(seed)
  var casting = Casting(mold)
  expect casting.extras().size == mold.layout.channels.size + 1
  casting.clip(casting.extras())
  expect casting.cells.count(fill => fill != :clay) == mold.drawn.size
  expect casting.count_pieces() == mold.count_pieces()
}

// A plain model of the pieces, which merges cells in place of flooding them. Two cells are in the
// same piece if they lead to the same root.
fn merge_cells(cells: [Fill]) -> List<Int> {
  var parents = List.filled_by(cells.size, cell => Int(cell))
  for cell, fill in cells {
    if fill == :clay { continue }
    if cell >= columns and cells[cell - columns] != :clay {
      merge(edit parents, cell, cell - columns)
    }

    if cell % columns > 0 and cells[cell - 1] != :clay { merge(edit parents, cell, cell - 1) }
  }

  parents
}

fn merge(edit parents: List<Int>, a: Int, b: Int) {
  (first, second) = (root_of(parents, a), root_of(parents, b))
  parents[max(first, second)] = min(first, second)
}

fn root_of(parents: [Int], cell: Int) -> Int {
  if parents[cell] == cell { cell } else { root_of(parents, parents[cell]) }
}

test "a plain model agrees on what's left and its pieces, in any order of clipping" (seed: u32) {
  mold = brush_mold(seed)
  var casting = Casting(mold), model: List<Fill> = copy mold.layout.cells, rng = random.new(seed)
  var extras = casting.extras().keys()
  rng.shuffle(edit extras)
  for chosen in extras.chunks(rng.between(1, 3)) {
    casting.clip(these(chosen))
    for edit fill in model {
      if fill == :cup and chosen.has(:cup) { fill = :clay }
      if fill is :feed(number) | :vent(number) and chosen.has(:channel(number)) { fill = :clay }
    }

    parents = merge_cells(model)
    pieces = Set.of(mold.drawn.map(cell => root_of(parents, cell)))
    for cell in 0..cell_count {
      if model[cell] != :clay and not pieces.has(root_of(parents, cell)) { model[cell] = :clay }
    }

    expect casting.cells == model and casting.count_pieces() == pieces.size
  }
}

test "putting the extras back in any order never adds a piece, and ends as it was poured" (
  seed: u32,
) {
  whole = Casting(brush_mold(seed))
  var casting = copy whole, extras = whole.extras().keys(), rng = random.new(seed)
  rng.shuffle(edit extras)
  casting.clip(whole.extras())
  for at, extra in extras {
    before = casting.count_pieces()
    casting.put_back_one(extra)
    expect casting.extras() == these(extras[..=at]) and casting.count_pieces() <= before
    parents = merge_cells(casting.cells)
    expect casting.count_pieces()
      == Set.of(whole.mold.drawn.map(cell => root_of(parents, cell))).size
  }

  expect casting == whole
}
