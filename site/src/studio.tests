import math { tau }
import random
import test_tabs { BrowserTab, css, open_blank_tab, open_tab }
import ./visitor {
  canvas, click_each, color, draw_u, findings, hold, is_chosen, is_marked, nudge, open_blank_board,
  press_each, save_design, saved_design, saved_dot, says, scale, sight, stroke, touch,
}
import ./wax/generators { bars }
import ./wax/limit { total_length }
import ./wax/thread { board_center }

with test_tabs

test "a U gets a feed on its taller arm and a vent on the other" {
  tab = open_blank_board()
  draw_u(tab)
  expect findings(tab) == ["1 feed", "1 vent", "1 piece"]
  expect sight(tab, 500, 600) == :wax and sight(tab, 610, 600) == :nothing
  expect sight(tab, 500, 300) == :feed and sight(tab, 724, 300) == :vent
}

test "the board advises joining the pieces just while there are several" {
  advice = "Join them in wax, or add a backing."
  tab = open_blank_board()
  expect not tab.is_visible(advice)
  touch(tab, 400, 636)
  expect findings(tab)[2] == "1 piece" and not tab.is_visible(advice)
  touch(tab, 600, 636)
  expect findings(tab)[2] == "2 pieces" and tab.is_visible(advice)
  stroke(tab, [(400, 636), (600, 636)])
  expect findings(tab)[2] == "1 piece" and not tab.is_visible(advice)
}

test "the mark moves to the other dot when the marked one gets more wax" {
  set_time_limit(120s)
  tab = open_blank_board()
  for x in [600.0, 400.0] { touch(tab, x, 636) }
  expect marked_dots(tab) == [600.0]
  stroke(tab, [(600, 636), (600, 560)])
  expect marked_dots(tab) == [400.0]
  stroke(tab, [(400, 636), (600, 636)])
  expect marked_dots(tab).is_empty()
}

fn marked_dots(tab: BrowserTab) -> List<F64> {
  [400.0, 600.0].filter(x => is_marked(tab, Point(x, 652), Point(x, 673)))
}

test "a vent goes away when a rising thread gives its air another way out" {
  tab = open_blank_board()
  draw_u(tab)
  stroke(tab, [(724, 500), (500, 420)])
  expect findings(tab) == ["1 feed", "0 vents", "1 piece"] and sight(tab, 724, 300) == :nothing
}

// The bars are 7 apart, which leaves no cell of clay between them.
test "two threads that are too close to need a feed between them are seen to be joined" {
  tab = open_blank_board()
  for y in [502.5, 537.5] { stroke(tab, [(400, y), (600, y)]) }
  expect findings(tab) == ["1 feed", "0 vents", "1 piece"] and color(tab, 500, 520).r > 120
}

test "two fine tips that overlap by 6.9 are one piece, and neither is marked as loose" {
  set_time_limit(120s)
  tab = open_blank_board()
  tab.click("Fine")
  stroke(tab, [(499, 603), (599, 703)])
  stroke(tab, [(494, 598), (394, 498)])
  expect findings(tab)[0] == "1 feed" and findings(tab)[2] == "1 piece"
  for (x, y) in [(549.0, 653.0), (444.0, 548.0)] {
    expect not is_marked(tab, Point(x - 6.0, y + 6.0), Point(x - 24.0, y + 24.0))
  }

  // The mark does show there once the upper thread is drawn clear of the other.
  tab.click("Undo")
  stroke(tab, [(470, 574), (394, 498)])
  expect is_marked(tab, Point(438, 554), Point(420, 572))
}

test "a mirrored ring shows as it's dragged, and is fed when it's let go" {
  tab = open_blank_board()
  tab.click("Ring")
  tab.click("Mirror")
  hold(tab, [(300, 600), (400, 600)])
  expect sight(tab, 700, 700) == :wax and findings(tab) == ["0 feeds", "0 vents", "0 pieces"]
  tab.pointer_up()
  expect sight(tab, 700, 700) == :wax and sight(tab, 700, 600) == :nothing
  expect findings(tab) == ["2 feeds", "0 vents", "2 pieces"]
}

test "a quick swipe lifts the thread that it crosses, and that can be undone and redone" {
  tab = open_blank_board()
  draw_u(tab)
  tab.click("Lift")
  stroke(tab, [(610, 700), (610, 900)])
  expect findings(tab) == ["2 feeds", "0 vents", "2 pieces"] and sight(tab, 610, 800) == :nothing
  tab.click("Undo")
  expect findings(tab) == ["1 feed", "1 vent", "1 piece"] and sight(tab, 610, 800) == :wax
  tab.click("Redo")
  expect sight(tab, 610, 800) == :nothing and tab.is_disabled("Redo")
}

// Without its floor, the U's right arm needs a feed, which leans toward the cup, and no vent.
test "lifting a thread redraws the channels" {
  tab = open_blank_board()
  draw_u(tab)
  tab.click("Lift")
  expect sight(tab, 724, 200) == :vent and sight(tab, 682, 300) == :nothing
  stroke(tab, [(610, 700), (610, 900)])
  expect sight(tab, 724, 200) == :nothing and sight(tab, 682, 300) == :feed
}

test "a press beside the board, or a lift of nothing, leaves nothing to undo" {
  tab = open_tab("/")
  stroke(tab, [(60, 60), (300, 600)])
  tab.click("Lift")
  touch(tab, 120, 600)
  expect tab.is_disabled("Undo")
}

test "a stroke that leaves the canvas stops at the board's edge" {
  tab = open_blank_board()
  stroke(tab, [(300, 636), (-200, 636)])
  expect sight(tab, 66, 636) == :wax and sight(tab, 30, 636) == :nothing
}

test "a second finger draws nothing, and an interrupted stroke is dropped" {
  tab = open_blank_board()
  factor = scale(tab)
  tab.finger_down(canvas, 300.0 * factor, 500.0 * factor)
  tab.finger_down(canvas, 700.0 * factor, 500.0 * factor, finger: 2)
  tab.finger_move(canvas, 700.0 * factor, 700.0 * factor, finger: 2)
  tab.finger_up(finger: 2)
  tab.finger_move(canvas, 300.0 * factor, 700.0 * factor)
  expect sight(tab, 300, 680) == :wax and sight(tab, 700, 680) == :nothing
  tab.cancel_touch()
  expect sight(tab, 300, 680) == :nothing and findings(tab) == ["0 feeds", "0 vents", "0 pieces"]
}

test "a design outlasts a reload" {
  tab = open_blank_board()
  draw_u(tab)
  tab.reload()
  expect findings(tab) == ["1 feed", "1 vent", "1 piece"] and sight(tab, 724, 700) == :wax
}

test "another tab's design shows here, and can't be undone from here" {
  tab = open_blank_board()
  tab.store(:local, "design", saved_dot("300"))
  expect sight(tab, 300, 700) == :wax and tab.is_disabled("Undo")
}

test "Undo goes back 100 steps, and no more" {
  set_time_limit(120s)
  tab = open_blank_board()
  for step in 0..101 { tab.click(["Round", "Fitted", "None"][step % 3]) }
  for _ in 0..100 { tab.click("Undo") }
  expect tab.is_disabled("Undo") and is_chosen(tab, "Round")
}

test "a tab that slept through another's stroke doesn't erase it" {
  tab = open_blank_board()
  tab.store(:local, "design", saved_dot("300"), is_heard: false)
  touch(tab, 700, 700)
  tab.reload()
  expect sight(tab, 300, 700) == :wax and sight(tab, 700, 700) == :wax
}

test "whatever a tab that missed a save does next, that save is at most an Undo away" {
  set_time_limit(120s)
  tab = open_blank_board()
  for y in [500.0, 700.0, 900.0] { touch(tab, 700, y) }
  tab.click("Undo")
  tab.store(:local, "design", saved_dot("300"), is_heard: false)
  button = each("Line", "Lift", "Undo", "Redo", "Blank", "Rosette")
  tab.click(button)
  if button is "Line" | "Lift" { touch(tab, 700, 500) }
  if button is "Blank" | "Rosette" { tab.click("Undo") }
  tab.reload()
  expect sight(tab, 300, 700) == :wax
}

test "a saved design that's far off the board gives way to the example" {
  tab = open_blank_tab()
  tab.store(:local, "design", saved_dot("1e15"))
  tab.visit("/")
  expect findings(tab)[0] == "5 feeds"
}

test "drawing goes on when nothing can be saved" {
  tab = open_blank_board()
  tab.set_storage_full(true)
  draw_u(tab)
  expect findings(tab) == ["1 feed", "1 vent", "1 piece"]
  expect tab.is_visible("Your changes couldn't be saved on this device.")
  for _ in 0..2 { tab.click("Undo") }
  expect sight(tab, 500, 600) == :wax and sight(tab, 610, 800) == :nothing
}

test "a thread can be drawn, undone and redone from the keyboard" {
  tab = open_blank_board()
  tab.focus(canvas)
  press_each(tab, ["right", "right", "space", "down", "down", "down", "down", "space"])
  expect sight(tab, 548, 690) == :wax and findings(tab)[0] == "1 feed"
  tab.press("ctrl+z")
  expect findings(tab)[0] == "0 feeds"
  tab.press("ctrl+shift+z")
  expect findings(tab)[0] == "1 feed"
}

test "Escape drops a stroke, though the hand goes on moving" {
  tab = open_blank_board()
  hold(tab, [(300, 500), (300, 700)])
  tab.press("escape")
  tab.point_at(canvas, 300, 500)
  tab.pointer_up()
  expect findings(tab)[0] == "0 feeds"
}

test "the Undo key takes back just the stroke that's being drawn" {
  tab = open_blank_board()
  touch(tab, 300, 700)
  press_each(tab, ["space", "down", "down", "ctrl+z"])
  expect sight(tab, 300, 700) == :wax and sight(tab, 500, 670) == :nothing
  tab.press("ctrl+shift+z")
  expect sight(tab, 500, 670) == :wax
}

test "nothing but Escape loses a stroke that the keyboard has begun" {
  set_time_limit(120s)
  tab = open_blank_board()
  tab.focus(canvas)
  press_each(tab, ["space", "down", "down"])
  interruption = each("on the board", "beside the board", "Ring", "tab", "ctrl+shift+z", "escape")
  match interruption {
    "on the board" => touch(tab, 300, 700)
    "beside the board" => touch(tab, 60, 60)
    "Ring" => tab.click(interruption)
    else => tab.press(interruption)
  }

  tab.click("Fine")
  tab.reload()
  expect (sight(tab, 500, 670) == :wax) == (interruption != "escape")
}

test "the keyboard can put wax between its large steps" {
  tab = open_blank_board()
  tab.click("Fine")
  tab.focus(canvas)
  for _ in 0..6 { press_each(tab, ["shift+right", "shift+down"]) }

  for _ in 0..2 { tab.press("space") }
  expect sight(tab, 512, 648) == :wax
}

test "the keyboard can put a dot within two units of any place near its cursor" {
  set_time_limit(120s)
  tab = open_blank_board()
  var rng = random.new(1)
  for _ in 0..8 {
    goal = board_center.moved(tau * rng.float(), 24.0 * rng.float())
    tab.focus(canvas)
    nudge(tab, goal.x - board_center.x, "left", "right")
    nudge(tab, goal.y - board_center.y, "up", "down")
    for _ in 0..2 { tab.press("space") }
    expect saved_design(tab).threads[0].points[0].distance_to(goal) <= 2.0
    tab.click("Blank")
  }
}

fn saved_widths(tab: BrowserTab) -> F64 { total_length(saved_design(tab).threads) / 880.0 }

fn drag_to_rim(tab: BrowserTab) { stroke(tab, [(500, 636), (940, 636)]) }

fn board_with_long_coils() -> BrowserTab {
  tab = open_blank_board()
  click_each(tab, ["Coil", "Fine", "Six"])
  drag_to_rim(tab)
  expect saved_widths(tab).round() == 143.0 and not says(tab, :too_much_wax)
  tab
}

// There's room for 40 more units of thread.
fn nearly_full_board() -> BrowserTab {
  tab = open_blank_board()
  save_design(tab, Design { threads: bars(199, 880) + bars(1, 840) })
  tab
}

test "a second long sixfold coil is refused, and leaves nothing more to undo" {
  set_time_limit(180s)
  tab = board_with_long_coils()
  before = (tab.stored(:local, "design"), findings(tab))
  drag_to_rim(tab)
  expect says(tab, :too_much_wax)
  expect (tab.stored(:local, "design"), findings(tab)) == before
  tab.click("Undo")
  expect saved_design(tab).threads.is_empty()
    and findings(tab) == ["0 feeds", "0 vents", "0 pieces"]
  expect not says(tab, :too_much_wax)
}

test "Redo outlasts a refused stroke" {
  set_time_limit(180s)
  tab = board_with_long_coils()
  touch(tab, 720, 636)
  with_small_coils = saved_design(tab)
  expect saved_widths(tab).round() == 146.0
  tab.click("Undo")
  drag_to_rim(tab)
  expect says(tab, :too_much_wax)
  tab.click("Redo")
  expect saved_design(tab) == with_small_coils and not says(tab, :too_much_wax)
}

test "a design that was saved over the limit opens whole, and can be cast or lifted from" {
  set_time_limit(180s)
  coils = Brush { shape: :coil, repeat: :six }.threads([board_center, Point(940, 636)])
  tab = open_blank_tab()
  save_design(tab, Design { threads: coils + coils })
  tab.visit("/")
  tab.set_frame_rate(4)
  planned = findings(tab)
  click_each(tab, ["Cast it", "Skip"])
  expect findings(tab) == planned[..2] + ["1 piece"]
  tab.click("Back to the wax")
  touch(tab, 720, 636)
  expect says(tab, :too_much_wax) and saved_widths(tab).round() == 286.0
  tab.click("Lift")
  touch(tab, 945, 636)
  expect 0 < saved_design(tab).threads.size < 12 and not says(tab, :too_much_wax)
  tab.click("Undo")
  expect saved_design(tab).threads == coils + coils
}

test "a lift is taken even if it leaves the design over the limit" {
  tab = open_blank_board()
  save_design(tab, Design { threads: bars(201, 880) + Brush {}.threads([Point(300, 800)]) })
  tab.click("Lift")
  touch(tab, 300, 800)
  expect saved_design(tab).threads == bars(201, 880) and not says(tab, :too_much_wax)
}

test "a stroke can fill the board exactly" {
  set_time_limit(120s)
  tab = nearly_full_board()
  tab.press_in(canvas, "space")
  nudge(tab, 40, "up", "down")
  tab.press("space")
  expect saved_widths(tab) == 200.0 and not says(tab, :too_much_wax)
}

test "however the keyboard's stroke ends, too long a one is refused and loses nothing" {
  set_time_limit(180s)
  tab = nearly_full_board()
  for x in [300.0, 700.0] { touch(tab, x, 800) }
  tab.click("Undo")
  before = (saved_design(tab), findings(tab))
  for ending in ["space", "enter", "tab", "ctrl+z", "Line", "beside the board"] {
    tab.focus(canvas)
    press_each(tab, ["space", "down", "down"])
    expect not says(tab, :too_much_wax)
    match ending {
      "Line" => tab.click(ending)
      "beside the board" => touch(tab, 60, 1060)
      else => tab.press(ending)
    }

    expect says(tab, :too_much_wax) and (saved_design(tab), findings(tab)) == before
    expect sight(tab, 500, 670) == :nothing
  }

  tab.click("Redo")
  expect sight(tab, 700, 800) == :wax
  for _ in 0..2 { tab.click("Undo") }
  expect saved_design(tab).threads.size == 200 and tab.is_disabled("Undo")
}

test "wax that another tab saved counts, even if this one missed it" {
  tab = open_blank_board()
  save_design(tab, Design { threads: bars(200, 880) }, is_heard: false)
  stroke(tab, [(300, 700), (300, 800)])
  expect says(tab, :too_much_wax) and saved_design(tab).threads == bars(200, 880)
}

test "the refusal stays until a stroke begins or the design changes" {
  set_time_limit(120s)
  tab = nearly_full_board()
  drag_to_rim(tab)
  tab.press("ctrl+z")
  tab.click("Lift")
  touch(tab, 60, 1060)
  expect says(tab, :too_much_wax)
  match each("a press", "a pattern", "another tab") {
    "a press" => hold(tab, [(300, 800)])
    "a pattern" => tab.click("Rosette")
    else => save_design(tab, blank)
  }

  expect not says(tab, :too_much_wax)
}

test "the refusal shows by the board without moving it, on a desktop and a scrolled phone" {
  set_time_limit(120s)
  tab = nearly_full_board()
  for (width, height) in [(1280, 800), (360, 740), (740, 360)] {
    tab.resize(width, height)
    tab.scroll_by(css("html"), 0, tab.bounding_box(canvas).y + 100.0)
    hold(tab, [(300, 700), (300, 800)])
    board = tab.bounding_box(canvas)
    tab.pointer_up()
    box = tab.bounding_box(css(".refusal p"))
    expect tab.bounding_box(canvas) == board and box.overlaps(board)
    expect box.x >= 0.0 and box.x + box.width <= F64(width)
    expect box.y >= 0.0 and box.y + box.height <= F64(height)
    expect (board.y < 0.0) == (width < 1280)
  }
}
