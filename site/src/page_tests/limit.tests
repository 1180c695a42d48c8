// The limit on wax and cutting, and the refusal of a stroke that would pass it.
import test_tabs { BrowserTab, css, open_blank_tab }
import ../geometry { Point }
import ../wax/brush { Brush }
import ../wax/design { Design, blank }
import ../wax/generators { bars }
import ../wax/limit { total_length }
import ./visitor {
  canvas, click_each, findings, hold, is_chosen, nudge, open_blank_board, press_each, save_design,
  saved_design, says, sight, stroke, touch,
}
import ../wax/board { board_center }

with test_tabs

fn saved_widths(tab: BrowserTab) -> F64 { total_length(saved_design(tab).threads) / 880.0 }

fn drag_to_rim(tab: BrowserTab) { stroke(tab, [(500, 636), (940, 636)]) }

fn board_with_long_coils() -> BrowserTab {
  tab = open_blank_board()
  click_each(tab, ["Coil", "Fine", "Six"])
  drag_to_rim(tab)
  expect saved_widths(tab).round() == 143.0 and not says(tab, :too_much_wax)
  tab
}

// There's room for 40 more units of thread.
fn nearly_full_board() -> BrowserTab {
  tab = open_blank_board()
  save_design(tab, Design { threads: bars(199, 880) + bars(1, 840) })
  tab
}

test "a second long sixfold coil is refused, and leaves nothing more to undo" {
  set_time_limit(180s)
  tab = board_with_long_coils()
  before = (tab.stored(:local, "design"), findings(tab))
  drag_to_rim(tab)
  expect says(tab, :too_much_wax)
  expect (tab.stored(:local, "design"), findings(tab)) == before
  tab.click("Undo")
  expect saved_design(tab).threads.is_empty()
    and findings(tab) == ["0 feeds", "0 vents", "0 pieces"]
  expect not says(tab, :too_much_wax)
}

test "Redo outlasts a refused stroke" {
  set_time_limit(180s)
  tab = board_with_long_coils()
  touch(tab, 720, 636)
  with_small_coils = saved_design(tab)
  expect saved_widths(tab).round() == 146.0
  tab.click("Undo")
  drag_to_rim(tab)
  expect says(tab, :too_much_wax)
  tab.click("Redo")
  expect saved_design(tab) == with_small_coils and not says(tab, :too_much_wax)
}

test "a design that was saved over the limit opens whole, and can be cast or lifted from" {
  set_time_limit(180s)
  coils = Brush { shape: :coil, repeat: :six }.threads([board_center, Point(940, 636)])
  tab = open_blank_tab()
  save_design(tab, Design { threads: coils + coils })
  tab.visit("/")
  tab.set_frame_rate(4)
  planned = findings(tab)
  click_each(tab, ["Cast it", "Skip"])
  expect findings(tab) == planned[..2] + ["1 piece"]
  tab.click("Back to the wax")
  touch(tab, 720, 636)
  expect says(tab, :too_much_wax) and saved_widths(tab).round() == 286.0
  tab.click("Lift")
  touch(tab, 945, 636)
  expect 0 < saved_design(tab).threads.size < 12 and not says(tab, :too_much_wax)
  tab.click("Undo")
  expect saved_design(tab).threads == coils + coils
}

test "a lift is taken even if it leaves the design over the limit" {
  tab = open_blank_board()
  save_design(tab, Design { threads: bars(201, 880) + Brush {}.threads([Point(300, 800)]) })
  tab.click("Lift")
  touch(tab, 300, 800)
  expect saved_design(tab).threads == bars(201, 880) and not says(tab, :too_much_wax)
}

test "a stroke can fill the board exactly" {
  set_time_limit(120s)
  tab = nearly_full_board()
  tab.press_in(canvas, "space")
  nudge(tab, 40, "up", "down")
  tab.press("space")
  expect saved_widths(tab) == 200.0 and not says(tab, :too_much_wax)
}

test "however the keyboard's stroke ends, too long a one is refused and loses nothing" {
  set_time_limit(180s)
  tab = nearly_full_board()
  for x in [300.0, 700.0] { touch(tab, x, 800) }
  tab.click("Undo")
  before = (saved_design(tab), findings(tab))
  for ending in ["space", "enter", "tab", "ctrl+z", "Line", "beside the board"] {
    tab.focus(canvas)
    press_each(tab, ["space", "down", "down"])
    expect not says(tab, :too_much_wax)
    match ending {
      "Line" => tab.click(ending)
      "beside the board" => touch(tab, 60, 1060)
      else => tab.press(ending)
    }

    expect says(tab, :too_much_wax) and (saved_design(tab), findings(tab)) == before
    expect sight(tab, 500, 670) == :nothing
  }

  tab.click("Redo")
  expect sight(tab, 700, 800) == :wax
  for _ in 0..2 { tab.click("Undo") }
  expect saved_design(tab).threads.size == 200 and tab.is_disabled("Undo")
}

test "wax that another tab saved counts, even if this one missed it" {
  tab = open_blank_board()
  save_design(tab, Design { threads: bars(200, 880) }, is_heard: false)
  stroke(tab, [(300, 700), (300, 800)])
  expect says(tab, :too_much_wax) and saved_design(tab).threads == bars(200, 880)
}

test "a cut that would pass the limit is refused, in a design from before there were backings" {
  set_time_limit(180s)
  ring = Brush { shape: :ring, style: :thick }.threads([board_center, Point(800, 636)])[0]
  tab = open_blank_tab()
  save_design(tab, Design { threads: List.filled(93, ring) })
  tab.visit("/")
  expect is_chosen(tab, "None")
  click_each(tab, ["Round", "Pierce", "Once"])
  stroke(tab, [(300, 600), (700, 600)])
  before = tab.stored(:local, "design")
  expect sight(tab, 400, 600) == :nothing and not says(tab, :too_much_cutting)

  // This would be too long as well, but it takes nothing away.
  stroke(tab, [(300, 600), (700, 600)])
  expect not says(tab, :too_much_cutting)
  stroke(tab, [(300, 700), (700, 700)])
  expect says(tab, :too_much_cutting) and sight(tab, 400, 700) == :backing
  expect tab.stored(:local, "design") == before
  tab.click("Undo")
  expect sight(tab, 400, 600) == :backing and not says(tab, :too_much_cutting)
}

test "the refusal stays until a stroke begins or the design changes" {
  set_time_limit(120s)
  tab = nearly_full_board()
  drag_to_rim(tab)
  tab.press("ctrl+z")
  tab.click("Lift")
  touch(tab, 60, 1060)
  expect says(tab, :too_much_wax)
  match each("a press", "a pattern", "another tab") {
    "a press" => hold(tab, [(300, 800)])
    "a pattern" => tab.click("Rosette")
    else => save_design(tab, blank)
  }

  expect not says(tab, :too_much_wax)
}

test "the refusal shows by the board without moving it, on a desktop and a scrolled phone" {
  set_time_limit(120s)
  tab = nearly_full_board()
  for (width, height) in [(1280, 800), (360, 740), (740, 360)] {
    tab.resize(width, height)
    tab.scroll_by(css("html"), 0, tab.bounding_box(canvas).y + 100.0)
    hold(tab, [(300, 700), (300, 800)])
    board = tab.bounding_box(canvas)
    tab.pointer_up()
    box = tab.bounding_box(css(".refusal p"))
    expect tab.bounding_box(canvas) == board and box.overlaps(board)
    expect box.x >= 0.0 and box.x + box.width <= F64(width)
    expect box.y >= 0.0 and box.y + box.height <= F64(height)
    expect (board.y < 0.0) == (width < 1280)
  }
}
