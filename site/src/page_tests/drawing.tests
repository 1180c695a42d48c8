// Making and lifting strokes, by pointer and by keyboard.
import math { tau }
import random
import test_tabs { open_tab }
import ../geometry { Point }
import ./visitor {
  canvas, draw_u, findings, hold, nudge, open_blank_board, press_each, saved_design, scale, sight,
  stroke, touch, whole,
}
import ../wax/board { board_center }

with test_tabs

test "a mirrored ring shows as it's dragged, and is fed when it's let go" {
  tab = open_blank_board()
  tab.click("Ring")
  tab.click("Mirror")
  hold(tab, [(300, 600), (400, 600)])
  expect sight(tab, 700, 700) == :wax and findings(tab) == ["0 feeds", "0 vents", "0 pieces"]
  tab.pointer_up()
  expect sight(tab, 700, 700) == :wax and sight(tab, 700, 600) == :nothing
  expect findings(tab) == ["2 feeds", "0 vents", "2 pieces"]
}

test "a tap or a very short drag makes a ring of the usual size, and a longer drag sets its size" {
  set_time_limit(120s)
  tab = open_blank_board()
  tab.click("Ring")
  touch(tab, 500, 636)
  expect sight(tab, 564, 636) == :wax and sight(tab, 500, 636) == :nothing
  expect findings(tab) == whole
  tab.click("Undo")
  expect sight(tab, 564, 636) == :nothing
  stroke(tab, [(500, 636), (510, 636)])
  expect sight(tab, 564, 636) == :wax
  tab.click("Undo")
  stroke(tab, [(500, 636), (530, 636)])
  expect sight(tab, 530, 636) == :wax and sight(tab, 564, 636) == :nothing
}

test "a quick swipe lifts the thread that it crosses, and that can be undone and redone" {
  tab = open_blank_board()
  draw_u(tab)
  tab.click("Lift")
  stroke(tab, [(610, 700), (610, 900)])
  expect findings(tab) == ["2 feeds", "0 vents", "2 pieces"] and sight(tab, 610, 800) == :nothing
  tab.click("Undo")
  expect findings(tab) == ["1 feed", "1 vent", "1 piece"] and sight(tab, 610, 800) == :wax
  tab.click("Redo")
  expect sight(tab, 610, 800) == :nothing and tab.is_disabled("Redo")
}

test "Lift takes a dot from just beside it, and not from farther off" {
  tab = open_blank_board()
  touch(tab, 400, 636)
  tab.click("Lift")
  touch(tab, 424, 636)
  expect sight(tab, 400, 636) == :wax and findings(tab) == whole
  touch(tab, 420, 636)
  expect sight(tab, 400, 636) == :nothing and findings(tab)[2] == "0 pieces"
}

test "a press beside the board, or a lift of nothing, leaves nothing to undo" {
  tab = open_tab("/")
  stroke(tab, [(60, 60), (300, 600)])
  tab.click("Lift")
  touch(tab, 120, 600)
  expect tab.is_disabled("Undo")
}

test "a tap on the rim lays a dot at the board's edge, and one beyond the rim lays nothing" {
  tab = open_blank_board()
  touch(tab, 500, 160)
  expect saved_design(tab).threads.is_empty()
  touch(tab, 500, 170)
  expect saved_design(tab).threads.map(dot => dot.points) == [[Point(500, 196)]]
  expect sight(tab, 500, 196) == :wax and findings(tab) == whole
}

test "a stroke that leaves the canvas stops at the board's edge" {
  tab = open_blank_board()
  stroke(tab, [(300, 636), (-200, 636)])
  expect sight(tab, 66, 636) == :wax and sight(tab, 30, 636) == :nothing
}

test "a second finger draws nothing, and an interrupted stroke is dropped" {
  tab = open_blank_board()
  factor = scale(tab)
  tab.finger_down(canvas, 300.0 * factor, 500.0 * factor)
  tab.finger_down(canvas, 700.0 * factor, 500.0 * factor, finger: 2)
  tab.finger_move(canvas, 700.0 * factor, 700.0 * factor, finger: 2)
  tab.finger_up(finger: 2)
  tab.finger_move(canvas, 300.0 * factor, 700.0 * factor)
  expect sight(tab, 300, 680) == :wax and sight(tab, 700, 680) == :nothing
  tab.cancel_touch()
  expect sight(tab, 300, 680) == :nothing and findings(tab) == ["0 feeds", "0 vents", "0 pieces"]
}

test "a thread can be drawn, undone and redone from the keyboard" {
  tab = open_blank_board()
  tab.focus(canvas)
  press_each(tab, ["right", "right", "space", "down", "down", "down", "down", "space"])
  expect sight(tab, 548, 690) == :wax and findings(tab)[0] == "1 feed"
  tab.press("ctrl+z")
  expect findings(tab)[0] == "0 feeds"
  tab.press("ctrl+shift+z")
  expect findings(tab)[0] == "1 feed"
}

test "Escape drops a stroke, though the hand goes on moving" {
  tab = open_blank_board()
  hold(tab, [(300, 500), (300, 700)])
  tab.press("escape")
  tab.point_at(canvas, 300, 500)
  tab.pointer_up()
  expect findings(tab)[0] == "0 feeds"
}

test "the Undo key takes back just the stroke that's being drawn" {
  tab = open_blank_board()
  touch(tab, 300, 700)
  press_each(tab, ["space", "down", "down", "ctrl+z"])
  expect sight(tab, 300, 700) == :wax and sight(tab, 500, 670) == :nothing
  tab.press("ctrl+shift+z")
  expect sight(tab, 500, 670) == :wax
}

test "nothing but Escape loses a stroke that the keyboard has begun" {
  set_time_limit(120s)
  tab = open_blank_board()
  tab.focus(canvas)
  press_each(tab, ["space", "down", "down"])
  interruption = each("on the board", "beside the board", "Ring", "tab", "ctrl+shift+z", "escape")
  match interruption {
    "on the board" => touch(tab, 300, 700)
    "beside the board" => touch(tab, 60, 60)
    "Ring" => tab.click(interruption)
    else => tab.press(interruption)
  }

  tab.click("Fine")
  tab.reload()
  expect (sight(tab, 500, 670) == :wax) == (interruption != "escape")
}

test "the keyboard can put wax between its large steps" {
  tab = open_blank_board()
  tab.click("Fine")
  tab.focus(canvas)
  for _ in 0..6 { press_each(tab, ["shift+right", "shift+down"]) }

  for _ in 0..2 { tab.press("space") }
  expect sight(tab, 512, 648) == :wax
}

test "the keyboard can put a dot within two units of any place near its cursor" {
  set_time_limit(120s)
  tab = open_blank_board()
  var rng = random.new(1)
  for _ in 0..8 {
    goal = board_center.moved(tau * rng.float(), 24.0 * rng.float())
    tab.focus(canvas)
    nudge(tab, goal.x - board_center.x, "left", "right")
    nudge(tab, goal.y - board_center.y, "up", "down")
    for _ in 0..2 { tab.press("space") }
    expect saved_design(tab).threads[0].points[0].distance_to(goal) <= 2.0
    tab.click("Blank")
  }
}
