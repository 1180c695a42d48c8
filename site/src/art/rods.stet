// Every solid thing on the page is modeled from short rods with round ends.
import ../geometry { Point, cell_size, center_of, segments, spaced }
import ../rules/extras { Extra }
import ../rules/grid { row_of }
import ../rules/layout { Channel }
import ../rules/mold { Mold }
import ../rules/passages { spout }
import ../wax/thread { Style, Thread }
import ./necks { neck_rods }

pub data Rod { from: Point, to: Point, radius: F64 }

pub fn rods_along(line: [Point], radius: F64) -> List<Rod> {
  segments(line).map(((from, to)) => Rod { from, to, radius })
}

pub fn ornament_rods(threads: [Thread]) -> List<Rod> {
  threads.flat_map(thread_rods) + neck_rods(threads)
}

// The part of a thread that's solid all the way along, under any strands or beads.
pub fn core_radius(style: Style) -> F64 {
  match style {
    :fine | :thick => style.radius
    :twisted => style.radius * 0.5
    :beaded => style.radius * 0.45
  }
}

pub fn thread_rods(thread: Thread) -> List<Rod> {
  radius = thread.style.radius
  core = rods_along(thread.points, core_radius(thread.style))
  match thread.style {
    :fine | :thick => core
    :twisted => core + strands(thread.points, radius) + tips(thread.points, radius)
    :beaded => core + beads(thread.points, radius) + tips(thread.points, radius)
  }
}

fn beads(line: [Point], radius: F64) -> List<Rod> {
  spaced(line, radius * 1.9).map(point => Rod { from: point, to: point, radius })
}

// Strands stop short of the wax's ends, and so does a short thread's only bead. Without these, two
// tips could touch and still look apart.
fn tips(line: [Point], radius: F64) -> List<Rod> {
  [line[0], line[line.size - 1]].map(point => Rod { from: point, to: point, radius })
}

fn strands(line: [Point], radius: F64) -> List<Rod> {
  segments(spaced(line, radius * 1.6)).map(((from, to)) => {
    middle = from.toward(to, 0.5)
    slant = from.angle_to(to) + 0.5

    // Where the thread doubles back or is very short, a whole strand would stick out of the wax.
    reach = min(radius * 0.75, from.distance_to(to) * 0.625)
    Rod { from: middle.moved(slant, -reach), to: middle.moved(slant, reach), radius: radius * 0.66 }
  })
}

// A smooth line with a point in each of the channel's cells. It starts at the bottom of its foot,
// a little way into the wax, to hide the join.
pub fn channel_line(channel: Channel) -> List<Point> {
  claim result.size == channel.route.size
  claim every i, cell in channel.route { result[i].is_in(cell) }

  var line = channel.route.map(center_of)
  line[0] = Point(line[0].x, line[0].y + cell_size).kept_in(channel.route[0])
  for _ in 0..12 {
    for i in 1..line.size - 1 {
      // Smoothing alone would cut across a bend, and draw the channel through solid clay.
      line[i] = line[i - 1].toward(line[i + 1], 0.5).kept_in(channel.route[i])
    }
  }

  line
}

pub fn channel_rods(channel: Channel) -> List<Rod> {
  rods_along(channel_line(channel), if channel.kind == :feed { 6.5 } else { 4.0 })
}

// The cup is a stack of coils, one for each of its rows.
pub fn cup_rods() -> List<Rod> {
  tip = center_of(spout)
  List.filled_by(row_of(spout) + 1, level => {
    rise = F64(level) * cell_size * 0.95
    Rod {
      from: Point(tip.x - rise, tip.y - rise),
      to: Point(tip.x + rise, tip.y - rise),
      radius: 7,
    }
  })
}

pub fn extra_rods(mold: Mold, extra: Extra) -> List<Rod> {
  match extra {
    :cup => cup_rods()
    :channel(number) => channel_rods(mold.layout.channels[number])
  }
}
