import ../geometry { center_of }
import ../rules/piece_list { list_pieces }
import ../wax/brush { Brush }
import ../wax/generators { brush_design }
import ../wax/thread { cells_under }

test "a ring has a line outside it and another inside" {
  ring = Brush { shape: :ring }.threads([Point(500, 600), Point(600, 600)])
  loops = halo_of(list_pieces(cells_under(ring))[0])
  radii = loops.map(line => line.map(point => point.distance_to(Point(500, 600))))
  expect radii.size == 2
  expect radii[0].all(radius => 112.0 < radius < 128.0)
  expect radii[1].all(radius => 72.0 < radius < 88.0)
}

test "a piece's lines are closed, and keep near it without crossing it" (seed: u32) {
  piece = list_pieces(cells_under(brush_design(seed)[..1]))[0]
  for line in halo_of(piece) {
    expect line[0].distance_to(line[line.size - 1]) < 1.0
    for point in line {
      gap = piece.map(cell => center_of(cell).distance_to(point)).min() else 0.0
      expect 8.0 < gap < 30.0
    }
  }
}
