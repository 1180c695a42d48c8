import random
import ../wax/generators { brush_mold }
import ./grid { columns }
import ./helpers { Bar, cells_of_bars, sketch }
import ./passages { Fill }

fn these(extras: [Extra]) -> Set<Extra> { Set.of(extras) }

test "a piece that only a feed was holding comes loose" {
  var casting = Casting(Mold(sketch(60, 40, ["#####", "#...#", "#.#.#", "#...#", "#####"])))
  expect casting.count_pieces() == 1
  casting.clip(these([:channel(1)]))
  expect casting.count_pieces() == 2 and casting.extras() == these([:cup, :channel(0)])
}

test "the cup falls with its last feed, and a vent stays on" {
  var casting = Casting(Mold(sketch(90, 40, ["#...#", "#...#", "#####"])))
  casting.clip(these([:channel(0)]))
  expect casting.extras() == these([:channel(1)])
}

test "clipping a channel twice, or one that isn't there, changes nothing" {
  var casting = Casting(Mold(sketch(90, 40, ["#...#", "#####"])))
  casting.clip(these([:channel(1)]))
  before = copy casting
  casting.clip(these([:channel(1), :channel(2), :channel(-1)]))
  expect casting == before
}

test "a feed that's put back holds its piece again, and can be clipped again" {
  var casting = Casting(Mold(sketch(60, 40, ["#####", "#...#", "#.#.#", "#...#", "#####"])))
  casting.clip(casting.extras())
  bare = copy casting
  expect casting.put_back_one(:channel(1))
  expect casting.count_pieces() == 1 and casting.extras() == these([:channel(1)])
  casting.clip(these([:channel(1)]))
  expect casting == bare and casting.count_pieces() == 2
}

test "the cup is refused until the feed that it fell with is back" {
  whole = Casting(Mold(sketch(90, 40, ["#...#", "#...#", "#####"])))
  var casting = copy whole
  casting.clip(these([:channel(0)]))
  before = copy casting
  expect not casting.put_back_one(:cup) and casting == before
  expect casting.put_back_one(:channel(0))
  expect casting.extras() == these([:channel(0), :channel(1)]) and casting.count_pieces() == 1
  expect casting.put_back_one(:cup) and casting == whole
}

test "putting back an extra that's on, or one that isn't there, changes nothing" {
  var casting = Casting(Mold(sketch(90, 40, ["#...#", "#####"])))
  casting.clip(these([:channel(1)]))
  before = copy casting
  expect casting.put_back_one(
    each(Extra.cup, Extra.channel(0), Extra.channel(2), Extra.channel(-1))
  )
  expect casting == before
}

test "clipping every channel leaves exactly what was drawn" (bars: List<Bar>) {
  mold = Mold(cells_of_bars(bars))
  var casting = Casting(mold)
  expect casting.extras().size == mold.layout.channels.size + 1
  for number in 0..mold.layout.channels.size { casting.clip(these([:channel(number)])) }
  if bars.is_empty() { return }
  expect casting.cells.count(fill => fill != :clay) == Set.of(mold.drawn).size
}

test "clipping all the extras off a design from the brush leaves what was drawn" (seed: u32) {
  mold = brush_mold(seed)
  var casting = Casting(mold)
  expect casting.extras().size == mold.layout.channels.size + 1
  casting.clip(casting.extras())
  expect casting.cells.count(fill => fill != :clay) == mold.drawn.size
  expect casting.count_pieces() == mold.count_pieces()
}

// A plain model of the pieces, which merges cells in place of flooding them. Two cells are in the
// same piece if they lead to the same root.
fn merge_cells(cells: [Fill]) -> List<Int> {
  var parents = List.filled_by(cells.size, cell => Int(cell))
  for cell, fill in cells {
    if fill == :clay { continue }
    if cell >= columns and cells[cell - columns] != :clay {
      merge(edit parents, cell, cell - columns)
    }

    if cell % columns > 0 and cells[cell - 1] != :clay { merge(edit parents, cell, cell - 1) }
  }

  parents
}

fn merge(edit parents: List<Int>, a: Int, b: Int) {
  (first, second) = (root_of(parents, a), root_of(parents, b))
  parents[max(first, second)] = min(first, second)
}

fn root_of(parents: [Int], cell: Int) -> Int {
  if parents[cell] == cell { cell } else { root_of(parents, parents[cell]) }
}

test "a plain model agrees on what's left and its pieces, in any order of clipping" (seed: u32) {
  mold = brush_mold(seed)
  var casting = Casting(mold), model: List<Fill> = copy mold.layout.cells, rng = random.new(seed)
  var extras = casting.extras().keys()
  rng.shuffle(edit extras)
  for chosen in extras.chunks(rng.between(1, 3)) {
    casting.clip(these(chosen))
    for edit fill in model {
      if fill == :cup and chosen.has(:cup) { fill = :clay }
      if fill is :feed(number) | :vent(number) and chosen.has(:channel(number)) { fill = :clay }
    }

    parents = merge_cells(model)
    pieces = Set.of(mold.drawn.map(cell => root_of(parents, cell)))
    for cell in 0..cell_count {
      if model[cell] != :clay and not pieces.has(root_of(parents, cell)) { model[cell] = :clay }
    }

    expect casting.cells == model and casting.count_pieces() == pieces.size
  }
}

// An extra that's refused waits at the back of the line for another turn.
test "putting the extras back in any order never adds a piece, and ends as it was poured" (
  seed: u32,
) {
  whole = Casting(brush_mold(seed))
  var casting = copy whole, waiting = whole.extras().keys(), rng = random.new(seed)
  var back = List<Extra>(), refusals = 0
  rng.shuffle(edit waiting)
  casting.clip(whole.extras())
  while not waiting.is_empty() {
    extra = waiting.remove(0)
    wanted = these(back + [extra])
    model = whole.cells.map(fill => if extra_in(fill) is some(part) and not wanted.has(part) {
      Fill.clay
    } else {
      fill
    })

    parents = merge_cells(model)
    pieces = Set.of(whole.mold.drawn.map(cell => root_of(parents, cell)))
    first = model.find_where(fill => extra_in(fill) == extra) else panic("an extra has a cell")
    before = copy casting
    is_back = casting.put_back_one(extra)
    expect is_back == pieces.has(root_of(parents, first))
    if is_back {
      back.push(extra)
      refusals = 0
      expect casting.extras() == wanted and casting.cells == model
      expect casting.count_pieces() == pieces.size and pieces.size <= before.count_pieces()
    } else {
      waiting.push(extra)
      refusals += 1
      expect casting == before and refusals < waiting.size
    }
  }

  expect casting == whole
}
