import ./helpers { sketch }

test "a U's extras are the cup, a feed and a vent, and the cup is no kind of channel" {
  mold = Mold(sketch(90, 40, ["#...#", "#...#", "#####"]))
  extras = extras_of(mold)
  expect extras == [:cup, :channel(0), :channel(1)]
  expect extras.map(extra => extra.is_a(:feed, mold)) == [false, true, false]
  expect extras.map(extra => extra.is_a(:vent, mold)) == [false, false, true]
}
