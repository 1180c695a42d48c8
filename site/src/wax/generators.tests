// Makes designs for the tests. Those like a visitor's are made from a seed, since generated numbers
// lean toward zero, and these have to reach every part of the board.
import math { tau }
import random
import ../geometry { Point, cell_size }
import ../rules/grid { column_of, row_of }
import ../rules/layout { ChannelKind }
import ../rules/mold { Mold }
import ./backing { Backing, Cut }
import ./board { board_center, board_radius }
import ./brush { Brush, Repeat, Shape }
import ./design { Design }
import ./outline { Outline }
import ./patterns { Pattern }
import ./thread { Style, Thread, cells_under }

// Up to four strokes of any brush, now and then over a pattern.
pub fn brush_design(seed: u32) -> List<Thread> {
  var rng = random.new(seed), threads = List<Thread>()
  if rng.chance(0.15) { threads = pick(edit rng, Pattern.all).threads() }
  for _ in 0..=rng.below(4) {
    shape = pick(edit rng, Shape.all)
    style = pick(edit rng, Style.all)
    repeat = pick(edit rng, Repeat.all)
    threads.append(Brush { shape, style, repeat }.threads(hand_path(edit rng)))
  }

  threads
}

// A design from the brush on either backing, with up to six strokes of Pierce.
pub fn pierced_design(seed: u32) -> Design {
  var rng = random.new(Int(seed) + 1), cuts = List<Cut>()
  for _ in 0..=rng.below(6) {
    cuts.append(Brush { repeat: pick(edit rng, Repeat.all) }.cuts(hand_path(edit rng)))
  }

  Design {
    threads: brush_design(seed),
    backing: Backing { outline: pick(edit rng, Outline.all), cuts },
  }
}

pub fn brush_mold(seed: u32) -> Mold { Mold(cells_under(brush_design(seed))) }

fn pick<T: Copy>(edit rng: random.Rng, choices: [T]) -> T { choices[rng.below(choices.size)] }

// A tap or a drag that starts anywhere on the board, and may run off it.
pub fn hand_path(edit rng: random.Rng) -> List<Point> {
  var hand = board_center.moved(tau * rng.float(), board_radius * rng.float().sqrt())
  var path: List<Point> = [hand]
  for _ in 0..rng.below(5) {
    hand = hand.moved(tau * rng.float(), 160.0 * rng.float())
    path.push(hand)
  }

  path
}

// A place within `spread` of the corner of a cell, with room round it on the board.
pub fn near_a_corner(edit rng: random.Rng, spread: F64) -> Point {
  place = board_center.moved(tau * rng.float(), 290.0 * rng.float().sqrt())
  corner =
    Point((place.x / cell_size).round() * cell_size, (place.y / cell_size).round() * cell_size)
  corner.moved(tau * rng.float(), spread * rng.float())
}

// Level threads that start at the board's left edge, and lie on top of each other.
pub fn bars(count: Int, length: F64) -> List<Thread> {
  List.filled(count, Thread { style: :fine, points: [Point(60, 636), Point(60.0 + length, 636)] })
}

test "the designs need long channels from the board's sides and bottom, and stubs inside coils" {
  channels =
    List.filled_by(200, seed => brush_mold(u32(seed))).flat_map(mold => mold.layout.channels)
  kind = each(ChannelKind.feed, ChannelKind.vent)
  routes = channels.filter(channel => channel.kind == kind).map(channel => channel.route)
  long_feet = routes.filter(route => route.size > 60).map(route => route[0])
  expect long_feet.any(foot => column_of(foot) < 20)
    and long_feet.any(foot => column_of(foot) > 104)
  expect long_feet.any(foot => row_of(foot) > 110)

  // A coil is one piece, so only vents cross the two cells of clay between its turns.
  expect channels.any(channel => channel.kind == :vent and channel.route.size == 4)
}
