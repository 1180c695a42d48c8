import ../rules/grid { cell_at }
import ../rules/helpers { sketch }

test "the fed arm of a U glows before the vented one, and both do by the end" {
  heat = Heat(Mold(sketch(62, 40, ["#...#", "#...#", "#####"])))
  (fed, vented) = (cell_at(62, 40), cell_at(66, 40))
  floor_time = heat.arrival_at(cell_at(64, 42)) else panic("the floor is never filled")
  expect heat.pixels(0).all(byte => byte == 0)
  expect heat.pixels(floor_time)[4 * fed + 3] == 255
    and heat.pixels(floor_time)[4 * vented + 3] == 0
  expect heat.pixels(1)[4 * vented + 3] == 255
}
