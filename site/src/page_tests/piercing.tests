// Cutting a backing, and mending the cuts.
import math { tau }
import test_tabs { BrowserTab, open_tab, wait }
import ../geometry { Point }
import ./visitor {
  board_with_two_dots, canvas, click_each, color, findings, hold, in_two, is_bronze, is_chosen,
  let_scraps_fall, open_blank_board, press_each, saved_design, saved_dot, sight, stroke, touch,
  whole,
}

with test_tabs

const vented: List<Text> = ["1 feed", "1 vent", "1 piece"]

fn dots_to_pierce() -> BrowserTab {
  tab = board_with_two_dots()
  click_each(tab, ["Round", "Pierce"])
  tab
}

fn ring_to_pierce() -> BrowserTab {
  tab = open_blank_board()
  tab.click("Ring")
  stroke(tab, [(500, 636), (800, 636)])
  click_each(tab, ["Round", "Pierce"])
  tab
}

test "a thread bridges a slot, and cutting that again changes nothing" {
  set_time_limit(120s)
  tab = dots_to_pierce()
  stroke(tab, [(500, 480), (500, 790)])
  expect findings(tab) == in_two
  tab.click("Line")
  stroke(tab, [(400, 636), (600, 636)])
  expect findings(tab) == vented
  tab.click("Pierce")
  stroke(tab, [(500, 480), (500, 790)])
  expect findings(tab) == vented and sight(tab, 500, 636) == :wax
  tab.click("Undo")
  expect findings(tab) == in_two and sight(tab, 500, 636) == :nothing
}

test "a slot is 40 wide with round ends, and shows under the threads as it's dragged" {
  set_time_limit(120s)
  tab = dots_to_pierce()
  hold(tab, [(400, 600), (400, 670), (400, 700)])
  expect sight(tab, 400, 680) == :nothing and sight(tab, 400, 636) == :wax
  tab.press("escape")
  tab.pointer_up()
  expect sight(tab, 400, 680) == :backing
  stroke(tab, [(500, 580), (500, 700)])
  for (x, y) in [(484.0, 640.0), (516.0, 640.0), (500.0, 716.0)] {
    expect sight(tab, x, y) == :nothing
  }

  for (x, y) in [(473.0, 640.0), (526.0, 640.0), (520.0, 720.0)] {
    expect sight(tab, x, y) == :backing
  }
}

test "cutting round a bare patch opens a window, until a thread is laid on it" {
  set_time_limit(120s)
  tab = ring_to_pierce()
  corners: List<(F64, F64)> = [(400, 536), (600, 536), (600, 736), (400, 736), (400, 536)]
  for side in 0..3 { stroke(tab, corners[side..side + 2]) }
  expect sight(tab, 500, 636) == :backing
  stroke(tab, corners[3..])
  expect sight(tab, 500, 636) == :nothing and findings(tab) == whole
  tab.click("Line")
  touch(tab, 500, 636)
  expect sight(tab, 500, 680) == :backing and findings(tab) == in_two
}

// In the mold, the slots are at (460, 728) and (540, 728), and meet at (500, 672).
test "mirrored slots show at every step, down to the cloth" {
  set_time_limit(120s)
  tab = ring_to_pierce()
  tab.set_frame_rate(4)
  tab.click("Mirror")
  stroke(tab, [(400, 700), (500, 560)])
  expect findings(tab) == vented
  tab.click("Cast it")
  wait(3500ms)
  expect color(tab, 460, 728).r < color(tab, 460, 728).b + 60
  wait(7s)
  expect color(tab, 460, 728).r > 110 and color(tab, 500, 800).r < 70
  wait(8s)
  expect color(tab, 460, 728).r < 200 and color(tab, 500, 800).r > 230
  click_each(tab, ["Skip", "Clip all"])
  let_scraps_fall()
  for (x, y) in [(454.0, 624.0), (546.0, 624.0), (500.0, 560.0)] { expect not is_bronze(tab, x, y) }
  expect is_bronze(tab, 500, 680)
  tab.click("Put it on show")
  for (x, y) in [(437.0, 483.0), (563.0, 483.0), (500.0, 395.0)] { expect not is_bronze(tab, x, y) }
  expect is_bronze(tab, 500, 560)
}

test "Lift mends one copy of a cut, and None discards the other until that's undone" {
  set_time_limit(120s)
  tab = ring_to_pierce()
  tab.click("Mirror")
  stroke(tab, [(400, 700), (500, 560)])
  click_each(tab, ["Cast it", "Skip", "Clip all", "Back to the wax", "Lift"])
  touch(tab, 450, 630)
  expect sight(tab, 450, 630) == :backing and sight(tab, 550, 630) == :nothing
  expect findings(tab) == whole
  tab.click("None")
  expect is_chosen(tab, "Lift")
  tab.click("Round")
  expect sight(tab, 550, 630) == :backing
  click_each(tab, ["Undo", "Undo"])
  expect sight(tab, 450, 630) == :backing and sight(tab, 550, 630) == :nothing
}

test "a Lift that touches a thread mends nothing, whichever it touches first" {
  set_time_limit(120s)
  tab = dots_to_pierce()
  stroke(tab, [(500, 580), (500, 700)])
  tab.click("Lift")
  hold(tab, [(500, 636)])
  expect sight(tab, 500, 690) == :backing
  tab.press("escape")
  tab.pointer_up()
  for (from, to) in [(500.0, 600.0), (600.0, 500.0)] {
    stroke(tab, [(from, 636), (to, 636)])
    expect sight(tab, 500, 690) == :nothing and sight(tab, 600, 636) == :backing
    tab.click("Undo")
  }
}

// The hole leaves a gap of 4 on the dot's left, which is under a cell.
test "a dot that's still joined to the side of its hole is seen to be" {
  tab = dots_to_pierce()
  touch(tab, 402, 636)
  expect findings(tab)[2] == "1 piece"
  gap = List.filled_by(24, step => Point(400, 636).moved(tau * F64(step) / 24.0, 16.3))
  expect 1 <= gap.count(place => color(tab, place.x, place.y).r > 90) <= 4
}

test "a backing and its cuts are part of the design that's cast and saved" {
  set_time_limit(120s)
  tab = open_tab("/")
  click_each(tab, ["Once", "Fitted", "Cast it", "Skip", "Back to the wax"])
  expect tab.is_visible("Back to the bronze")
  tab.click("Round")
  expect not tab.is_visible("Back to the bronze")
  click_each(tab, ["Undo", "Pierce"])
  expect tab.is_visible("Back to the bronze") and sight(tab, 500, 400) == :backing
  touch(tab, 500, 400)
  expect not tab.is_visible("Back to the bronze")
  tab.reload()
  expect is_chosen(tab, "Fitted") and sight(tab, 500, 400) == :nothing
  tab.click("Round")
  expect sight(tab, 500, 400) == :nothing and sight(tab, 500, 470) == :backing
  click_each(tab, ["Pierce", "Rosette"])
  expect saved_design(tab).backing is none and is_chosen(tab, "None") and is_chosen(tab, "Line")
}

test "however the backing goes, Line takes over from Pierce and stays" {
  set_time_limit(180s)
  tab = dots_to_pierce()
  for way in ["None", "Undo", "Blank", "another tab", "a missed save"] {
    match way {
      "another tab" => tab.store(:local, "design", saved_dot("300"))
      "a missed save" => {
        tab.store(:local, "design", saved_dot("700"), is_heard: false)
        stroke(tab, [(500, 600), (500, 700)])
        expect saved_design(tab).threads.size == 1
      }
      else => tab.click(way)
    }

    expect tab.is_disabled("Pierce") and is_chosen(tab, "Line")
    tab.click("Round")
    expect is_chosen(tab, "Line")
    tab.click("Pierce")
  }
}

test "the keyboard pierces, and its Undo takes back no more than the cut in hand" {
  set_time_limit(120s)
  tab = dots_to_pierce()
  tab.focus(canvas)
  press_each(tab, ["space", "down", "down", "down", "space"])
  expect sight(tab, 500, 660) == :nothing
  one_cut = saved_design(tab)
  for way in ["up", "right"] {
    press_each(tab, ["space", way, "ctrl+z"])
    expect saved_design(tab) == one_cut
  }

  tab.press("ctrl+shift+z")
  expect saved_design(tab).cuts().size == 2
}
