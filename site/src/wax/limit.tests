import ../geometry { Point }
import ./backing { Backing }
import ./brush { Brush, Repeat }
import ./generators { bars }
import ./patterns { Pattern }
import ./thread { Style }

fn after_laying(threads: List<Thread>, laid: List<Thread>) -> List<Thread>? {
  after_stroke(Design { threads }, laid, [])?.threads
}

test "exactly 200 widths are allowed, and a tenth of a unit more isn't" {
  expect after_laying(bars(199, 880), bars(1, 880)) == bars(200, 880)
  expect after_laying(bars(199, 880), bars(1, 880) + bars(1, 0.1)) is none
}

test "exactly 200 widths are allowed, however their sum is rounded" {
  for tenths in 1..=44 {
    kept = bars(200, 880.0 - F64(tenths) / 10.0)
    expect after_laying(kept, bars(1, 20.0 * F64(tenths))) is not none
  }
}

test "every copy counts by its length, whatever its style" {
  (repeat, copies) = each((Repeat.once, 1), (Repeat.mirrored, 2), (Repeat.four, 4), (Repeat.six, 6))
  laid = Brush { style: each(Style.all), repeat }.threads([Point(61, 636), Point(939, 636)])
  expect after_laying(bars(200 - copies, 880), laid) is not none
  expect after_laying(bars(201 - copies, 880), laid) is none
}

test "a dot has no length, so it's refused only on a board that's over the limit" {
  dot = Brush {}.threads([Point(500, 500)])
  expect after_laying(bars(200, 880), dot) is not none
  expect after_laying(bars(201, 880), dot) is none
}

expect after_laying(bars(201, 880), []) == bars(201, 880)

test "the patterns use 9 to 12 widths" {
  expect 9.0 <= (total_length(each(Pattern.all).threads()) / 880.0).round() <= 12.0
}

fn slots(count: Int, length: F64) -> List<Cut> {
  bars(count, length).map(bar => Cut { points: bar.points })
}

test "threads and cuts share the 200 widths, and the backing uses none" {
  design = Design {
    threads: bars(100, 880),
    backing: Backing { outline: :round, cuts: slots(99, 880) },
  }

  expect after_stroke(design, [], slots(1, 880))?.cuts() == slots(100, 880)
  expect after_stroke(design, [], slots(2, 440.1)) is none
  expect after_stroke(design, bars(1, 880), [])?.cuts() == slots(99, 880)
  expect after_stroke(design, bars(2, 440.1), []) is none
}
