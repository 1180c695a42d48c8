// The animation from Cast it to the clippers.
import test_tabs { BrowserTab, css, open_tab, wait }
import ./visitor { click_each, color, draw_u, findings, open_blank_board, sight, untouched }

with test_tabs

fn cast_u() -> BrowserTab {
  tab = open_blank_board()
  tab.set_frame_rate(4)
  draw_u(tab)
  tab.click("Cast it")
  tab
}

fn step_and_title(tab: BrowserTab) -> List<Text> { tab.texts(css("[aria-current], h2")) }

test "an empty board can't be cast" { expect open_blank_board().is_disabled("Cast it") }

// In the mold, the U's taller arm runs down x = 500, from y = 544 to y = 864.
test "the wax is packed in clay, and melts out" {
  tab = cast_u()
  wait(3s)
  expect step_and_title(tab) == ["Clay", "Pack it in clay"] and sight(tab, 500, 700) == :wax
  wait(8s)
  expect color(tab, 500, 700).r < 60 and color(tab, 580, 700).r > 130
}

test "a pause holds the step, and doesn't carry over to the next casting" {
  tab = cast_u()
  wait(5s)
  tab.click("Pause")
  wait(30s)
  expect step_and_title(tab) == ["Fire", "Lose the wax"]
  tab.click("Back to the wax")
  expect findings(tab) == ["1 feed", "1 vent", "1 piece"] and sight(tab, 500, 600) == :wax
  tab.click("Cast it")
  expect step_and_title(tab)[0] == "Clay"
  wait(5s)
  expect step_and_title(tab)[0] == "Fire"
}

test "Play goes on from where the pause was, and Skip works while it's paused" {
  set_time_limit(120s)
  tab = open_tab("/")
  tab.set_frame_rate(4)
  tab.click("Cast it")
  wait(5s)
  tab.click("Pause")
  wait(30s)
  expect step_and_title(tab)[0] == "Fire"
  tab.click("Play")
  wait(6s)
  expect step_and_title(tab)[0] == "Pour"
  click_each(tab, ["Pause", "Skip"])
  expect step_and_title(tab) == ["Clip", "Clip off the extras"] and findings(tab) == untouched
}

fn is_glowing(tab: BrowserTab, x: F64, y: F64) -> Bool { color(tab, x, y).r > 230 }

test "the bronze runs down the feed, and comes up the vent last" {
  tab = cast_u()
  wait(13s)
  expect step_and_title(tab) == ["Pour", "Pour the bronze"]
  expect is_glowing(tab, 500, 400) and not is_glowing(tab, 679, 700)
  wait(3500ms)
  expect is_glowing(tab, 679, 800) and not is_glowing(tab, 679, 260)
  wait(2500ms)
  expect is_glowing(tab, 679, 260) and not is_glowing(tab, 580, 700)
}

test "the clay is broken away to leave bronze on a blue cloth" {
  tab = cast_u()
  wait(20s)
  expect step_and_title(tab) == ["Break", "Break the mold"]
  wait(5s)
  expect step_and_title(tab)[0] == "Clip"
  (arm, gap) = (color(tab, 500, 700), color(tab, 580, 700))
  expect arm.r > arm.b + 50 and gap.b > gap.r
}

test "with less motion, each step is a still picture" {
  tab = open_blank_board()
  tab.set_frame_rate(4)
  tab.set_reduced_motion(true)
  draw_u(tab)
  tab.click("Cast it")
  wait(11s)
  early = color(tab, 500, 700)
  wait(6s)
  expect is_glowing(tab, 500, 700) and color(tab, 500, 700) == early
}

test "the Undo key leaves the design alone while it's being cast" {
  tab = cast_u()
  tab.press("ctrl+z")
  tab.click("Back to the wax")
  expect findings(tab) == ["1 feed", "1 vent", "1 piece"]
}
