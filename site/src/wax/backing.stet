// The flat wax that the threads lie on, and the cuts in it.
import json { Json }
import math { tau }
import ../geometry { Point, center_of, segments }
import ../rules/flood { Marks, no_marks }
import ../rules/grid { Cell, cell_count }
import ../rules/patches { held_backing }
import ./board { is_near_board }
import ./cells { cover, visit_cells_around }
import ./outline { Outline }
import ./thread { Thread, cells_under }

pub const slot_radius = 20.0

// A backing's smooth edge can be this far from the center of the nearest of its cells.
pub const cell_reach = 11.0

// A shaving that's thinner than this is only rounding, as when a cut is made again backward.
const thinnest_shaving = 0.5

// The center line of a slot. The limit is a thread's.
pub data Cut { points: List<Point> }
  where points.size > 0 and points.all(point => is_near_board(point, 1))

pub Cut is Json

pub fn Cut.is_near(self, point: Point, reach: F64) -> Bool {
  point.distance_to_line(@points) <= slot_radius + reach
}

pub data Backing { outline: Outline, cuts: List<Cut> = [] }
pub Backing is Json

pub fn Backing.cells(self, threads: [Thread]) -> Marks {
  whole = @outline.around(threads).cells()
  held_backing(whole, cells_near(@cuts, slot_radius), cells_under(threads))
}

fn cells_near(cuts: [Cut], radius: F64) -> Marks {
  var near: Marks = no_marks()
  for cut in cuts {
    for (from, to) in segments(cut.points) { cover(edit near, from, to, radius) }
  }

  near
}

// Whether these cuts would take any of the backing away.
pub fn Backing.is_pierced_by(self, threads: [Thread], cuts: [Cut]) -> Bool {
  radius = slot_radius - thinnest_shaving
  held = @cells(threads)
  for cell, is_cut in cells_near(cuts, radius) {
    if is_cut and held[cell] { return true }
  }

  // A shaving can be plain to see and still miss every cell, so this tries the slots' edges too.
  var places = edges_by_cell(cuts, radius, held)
  for (from, to) in @cuts.flat_map(cut => segments(cut.points)) {
    visit_cells_around(from, to, slot_radius + cell_reach, cell => {
      places[cell].retain(place => place.distance_to_segment(from, to) > slot_radius)
    })
  }

  area = @outline.around(threads)
  places.any(nearby => nearby.any(place => area.holds(place)))
}

// Places that are `radius` from a point of a cut, each listed under a held cell that reaches it.
fn edges_by_cell(cuts: [Cut], radius: F64, held: Marks) -> List<List<Point>> {
  var places = List.filled(cell_count, List<Point>())
  for point in cuts.flat_map(cut => cut.points) {
    var nearby = List<Cell>()
    visit_cells_around(point, point, radius + cell_reach, cell => if held[cell] {
      nearby.push(cell)
    })

    if nearby.is_empty() { continue }
    for step in 0..32 {
      place = point.moved(tau * F64(step) / 32.0, radius)
      cell =
        nearby.first_where(near => center_of(near).distance_to(place) <= cell_reach) else continue
      places[cell].push(place)
    }
  }

  places
}
