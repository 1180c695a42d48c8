// What the board says when none of the backing is left.
import random
import test_tabs { BrowserTab, css }
import ../geometry { Point }
import ../wax/brush { Brush }
import ../wax/design { blank }
import ./visitor {
  canvas, click_each, findings, hold, open_blank_board, save_design, saved_design, says, scale,
  sight, stroke, touch, whole,
}

with test_tabs

// The hole is wider than the dot, so nothing holds the disc.
fn dot_in_a_hole() -> BrowserTab {
  tab = open_blank_board()
  tab.click("Round")
  expect not says(tab, :backing_dropped)
  touch(tab, 400, 636)
  expect not says(tab, :backing_dropped) and sight(tab, 500, 700) == :backing
  tab.click("Pierce")
  touch(tab, 400, 636)
  tab
}

test "the board says that the backing has dropped out, until a thread is laid on it" {
  set_time_limit(120s)
  tab = dot_in_a_hole()
  expect says(tab, :backing_dropped)
    and sight(tab, 500, 700) == :nothing
    and sight(tab, 400, 636) == :wax
  tab.reload()
  expect says(tab, :backing_dropped)
  click_each(tab, ["Line", "Thick", "Once"])
  touch(tab, 500, 636)
  expect not says(tab, :backing_dropped) and sight(tab, 500, 700) == :backing
  expect findings(tab) == ["2 feeds", "0 vents", "2 pieces"]
}

test "the words go as soon as Lift shows the backing, and are back if that stroke is dropped" {
  set_time_limit(120s)
  tab = open_blank_board()
  touch(tab, 400, 636)
  click_each(tab, ["Round", "Pierce"])
  touch(tab, 400, 636)
  expect says(tab, :backing_dropped)
  tab.click("Lift")
  hold(tab, [(425, 636)])
  expect not says(tab, :backing_dropped) and sight(tab, 500, 700) == :backing
  tab.press("escape")
  tab.pointer_up()
  expect says(tab, :backing_dropped) and sight(tab, 500, 700) == :nothing
  touch(tab, 425, 636)
  expect saved_design(tab).cuts().is_empty() and not says(tab, :backing_dropped)
  expect findings(tab) == whole
}

// The slot's edge is at y = 596, so the dot has 9 or 12 of its 14 on the disc.
test "a fine dot that covers a spot 12 across holds the disc, and one that drops it says so" {
  set_time_limit(120s)
  (y, is_held) = each((594.0, false), (591.0, true))
  tab = open_blank_board()
  tab.click("Fine")
  touch(tab, 400, y)
  click_each(tab, ["Round", "Pierce"])
  stroke(tab, [(370, 616), (430, 616)])
  expect says(tab, :backing_dropped) == not is_held
    and (sight(tab, 500, 700) == :backing) == is_held
  if is_held { expect findings(tab) == ["1 feed", "1 vent", "1 piece"] }
}

// Each dot is either wholly in a hole or well clear of both, so the saved design tells what's held.
test "however the design changes, the words show just while no thread holds any backing" {
  set_time_limit(180s)
  tab = dot_in_a_hole()
  var rng = random.new(1), times_said = 0
  ways = ["Line", "Pierce", "Pierce", "Lift", "Round", "Fitted", "Undo", "Redo", "a reload"]
  var moves = List.filled_by(4 * ways.size, i => ways[i / 4])
  rng.shuffle(edit moves)
  for move in moves + ["None", "Undo", "Blank", "Round"] {
    match move {
      "Line" | "Pierce" | "Lift" => {
        click_each(tab, [move, "Once"])
        touch(tab, if rng.chance(0.5) { 400.0 } else { 600.0 }, 636)
      }
      "a reload" => tab.reload()
      else => if tab.is_enabled(move) { tab.click(move) }
    }

    design = saved_design(tab)
    is_held = design.threads.any(dot => {
      design.cuts().all(hole => hole.points[0].distance_to(dot.points[0]) > 100.0)
    })

    is_dropped = design.backing is not none and not design.threads.is_empty() and not is_held
    expect says(tab, :backing_dropped) == is_dropped
    if is_dropped { times_said += 1 }
  }

  expect 8 <= times_said <= moves.size - 8
}

// A stroke can begin as high as y = 166.
test "the words neither move the board nor cover it, on a desktop or a scrolled phone" {
  set_time_limit(120s)
  tab = dot_in_a_hole()
  tab.click("Line")
  for (width, height) in [(1280, 800), (390, 800), (320, 568), (740, 360)] {
    tab.resize(width, height)
    tab.scroll_by(css("html"), 0, tab.bounding_box(canvas).y + 100.0)
    hold(tab, [(500, 700)])
    (board, box) = (tab.bounding_box(canvas), tab.bounding_box(css("[role=status] p")))
    expect box.y >= board.y and box.y + box.height <= board.y + 166.0 * scale(tab)
    expect box.x >= 0.0 and box.x + box.width <= F64(width)
    tab.pointer_up()
    expect not says(tab, :backing_dropped) and tab.bounding_box(canvas) == board
    tab.press("ctrl+z")
  }
}

test "a stroke's refusal and the words on the backing can be read together" {
  set_time_limit(120s)
  tab = open_blank_board()
  path: List<Point> = [Point(100, 636), Point(900, 636)]
  (thread, cut) = (Brush {}.threads(path)[0], Brush {}.cuts(path)[0])
  full = blank.with_outline(:round).with_parts(List.filled(219, thread), [cut])
  save_design(tab, full)
  stroke(tab, [(400, 400), (600, 400)])
  boxes = tab.bounding_boxes(css(".notices p"))
  expect says(tab, :backing_dropped) and boxes.size == 2 and not boxes[0].overlaps(boxes[1])
}
