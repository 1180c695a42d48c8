// Turns the path of a hand into threads of wax, or into cuts.
import math { tau }
import ../geometry { Point, canvas_width, rounded, spaced, steadied }
import ./backing { Cut }
import ./thread { Style, Thread }
import ./board { board_center, onto_board }

const point_spacing = 5.0

// A tap makes a ring or a coil of this radius.
const tapped_radius = 64.0
const longest_tap = 12.0

// The clay between one turn of a coil and the next.
const coil_gap = 15.0

pub type Shape = line | ring | coil

pub table Repeat | label: Str | turns: Int {
  once           | "Once"     | 1
  mirrored       | "Mirror"   | 1
  four           | "Four"     | 4
  six            | "Six"      | 6
}

pub data Brush { shape: Shape = :line, style: Style = :fine, repeat: Repeat = :once }

pub fn Brush.threads(self, path: [Point]) -> List<Thread> {
  @lines(path).map(points => Thread { style: @style, points })
}

pub fn Brush.cuts(self, path: [Point]) -> List<Cut> { @lines(path).map(points => Cut { points }) }

// A ring or a coil is centered where the path begins, and reaches to where it ends.
fn Brush.lines(self, path: [Point]) -> List<List<Point>> {
  start = path.first() else return []
  end = path[path.size - 1]
  edge = if start.distance_to(end) > longest_tap { end } else { start.moved(0, tapped_radius) }
  line = match @shape {
    :line => freehand(path)
    :ring => ring(start, edge)
    :coil => coil(start, edge, 2.0 * @style.radius + coil_gap)
  }

  copies(spaced(line.map(onto_board), point_spacing), @repeat).map(points => points.map(to_tenths))
}

// Each wobble of a hand would be a pocket of air with its own vent, so they're smoothed away.
fn freehand(path: [Point]) -> List<Point> { steadied(spaced(rounded(path), point_spacing), 6) }

fn ring(center: Point, edge: Point) -> List<Point> {
  List.filled_by(181, step => center.moved(tau * F64(step) / 180.0, center.distance_to(edge)))
}

// `pitch` is how much the radius grows in each turn.
fn coil(center: Point, edge: Point, pitch: F64) -> List<Point> {
  radius = center.distance_to(edge)
  turns = radius / pitch
  steps = (turns * 120.0).to_int_clamped(1)
  List.filled_by(steps + 1, step => {
    share = F64(step) / F64(steps)
    center.moved(center.angle_to(edge) + (1.0 - share) * turns * tau, radius * share)
  })
}

fn copies(line: List<Point>, repeat: Repeat) -> List<List<Point>> {
  if repeat == :mirrored {
    return [line, line.map(point => Point(canvas_width - point.x, point.y))]
  }

  List.filled_by(
    repeat.turns,
    turn => line.map(point => turned(point, tau * F64(turn) / F64(repeat.turns))),
  )
}

fn turned(point: Point, angle: F64) -> Point {
  board_center.moved(board_center.angle_to(point) + angle, board_center.distance_to(point))
}

// Rounding keeps a saved design small, and a level thread exactly level after it's turned.
fn to_tenths(point: Point) -> Point {
  Point((point.x * 10.0).round() / 10.0, (point.y * 10.0).round() / 10.0)
}
