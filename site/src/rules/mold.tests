import ../wax/generators { brush_mold, pierced_design }
import ./grid { Cell, cell_at, neighbors, row_of }
import ./helpers { Bar, cells_of_bars, sketch }

fn feet(mold: Mold, kind: ChannelKind) -> List<Cell> {
  mold.layout.channels.filter(channel => channel.kind == kind).map(channel => channel.route[0])
}

expect Mold([]).layout.channels.is_empty()

test "an arch needs no vent, since its air leaves by the feed" {
  expect Mold(sketch(20, 40, ["#####", "#...#", "#...#"])).count(:vent) == 0
}

test "a U is fed by one arm, and vented from the other to the top of the mold" {
  mold = Mold(sketch(90, 40, ["#...#", "#...#", "#####"]))
  expect feet(mold, :feed) == [cell_at(90, 40)] and feet(mold, :vent) == [cell_at(94, 40)]
  expect mold.layout.channels[1].route.last() == cell_at(91, 0)
}

test "a level branch needs no vent until its tip turns up" {
  expect Mold(sketch(90, 40, ["#....", "#....", "#####"])).count(:vent) == 0
  expect feet(Mold(sketch(90, 40, ["#....", "#...#", "#####"])), :vent) == [cell_at(94, 41)]
}

test "a pocket gets no vent if its air can leave across the top of another vent" {
  mold = Mold(sketch(90, 40, ["###.###", "#.....#", "#..#..#", "#######"]))
  expect feet(mold, :vent) == [cell_at(93, 42)]
}

test "wax in the very corners is fed" {
  expect Mold([cell_at(0, 18), cell_at(124, 18), cell_at(0, 139), cell_at(124, 139)]).count(:feed)
    == 4
}

// A plain search of the mold with only some of its channels open.
fn reachable(mold: Mold, start: Cell, may_descend: Bool, is_open: fn(Int) -> Bool) -> Set<Cell> {
  var seen = Set.of([start]), pending: List<Cell> = [start]
  while pending.pop() is some(cell) {
    for next in neighbors(cell) {
      was_hollow = match mold.layout.cells[next] {
        :clay => false
        :wax | :cup => true
        :feed(number) | :vent(number) => is_open(number)
      }

      if was_hollow and not seen.has(next) and (may_descend or row_of(next) <= row_of(cell)) {
        seen.add(next)
        pending.push(next)
      }
    }
  }

  seen
}

fn expect_useful_channels(mold: Mold) {
  for number, channel in mold.layout.channels {
    foot = channel.route[0]
    match channel.kind {
      :feed => {
        expect not reachable(mold, foot, true, other => other < number).has(spout)
        expect reachable(mold, foot, true, other => other <= number).has(spout)
      }
      :vent => {
        expect reachable(mold, foot, false, other => other != number).all(cell => row_of(cell) > 0)
        expect reachable(mold, foot, false, _ => true).any(cell => row_of(cell) == 0)
      }
    }
  }
}

test "a plain search agrees that each channel was needed, and did its job" (bars: List<Bar>) {
  expect_useful_channels(Mold(cells_of_bars(bars)))
}

test "each channel of a design from the brush was needed, and did its job" (seed: u32) {
  set_time_limit(120s)
  expect_useful_channels(brush_mold(seed))
}

test "each channel of a pierced design was needed, and did its job" (seed: u32) {
  set_time_limit(120s)
  expect_useful_channels(Mold(pierced_design(seed).cells()))
}
