// Clipping extras off. Places are on the canvas, as it's shown at the clippers.
import test_tabs { css, open_tab, role, wait }
import ../wax/design { blank }
import ./visitor {
  canvas, cast_mudfish, cast_two_dots, casting_of_u_and_dot, click_each, findings, has_cup, hold,
  is_bronze, let_scraps_fall, open_blank_board, press_each, save_design, scale, touch,
}

with test_tabs

test "touching a vent clips just that vent" {
  tab = casting_of_u_and_dot()
  expect findings(tab) == ["2 feeds", "1 vent", "1 piece"] and is_bronze(tab, 706, 150)
  touch(tab, 716, 400)
  let_scraps_fall()
  expect findings(tab) == ["2 feeds", "0 vents", "1 piece"] and not is_bronze(tab, 706, 150)
  expect is_bronze(tab, 706, 510) and is_bronze(tab, 500, 180)
}

test "the cup falls with its feed, and a piece comes loose with its own" {
  tab = casting_of_u_and_dot()
  expect is_bronze(tab, 460, 55)
  touch(tab, 500, 300)
  let_scraps_fall()
  expect findings(tab) == ["1 feed", "1 vent", "1 piece"] and not is_bronze(tab, 460, 55)
  touch(tab, 500, 880)
  let_scraps_fall()
  expect findings(tab) == ["0 feeds", "1 vent", "2 pieces"] and is_bronze(tab, 500, 965)
}

test "with less motion, what's clipped is gone at once, and doesn't fall" {
  set_time_limit(120s)
  has_less_motion = each(true, false)
  tab = open_tab("/")
  tab.set_reduced_motion(has_less_motion)
  click_each(tab, ["Cast it", "Skip"])
  touch(tab, 500, 222)
  expect findings(tab) == ["4 feeds", "13 vents", "1 piece"]
  expect is_bronze(tab, 460, 55) == not has_less_motion
}

test "touching the ornament or the cloth clips nothing" {
  tab = casting_of_u_and_dot()
  touch(tab, 500, 600)
  let_scraps_fall()
  touch(tab, 200, 600)
  let_scraps_fall()
  expect is_bronze(tab, 500, 600) and tab.is_disabled("Put back")
}

test "all the extras can be clipped at once, and put back while they're falling" {
  tab = casting_of_u_and_dot()
  tab.click("Clip all")
  expect findings(tab) == ["0 feeds", "0 vents", "2 pieces"] and tab.is_disabled("Clip all")
  wait(500ms)
  tab.click("Put back")
  let_scraps_fall()
  expect findings(tab) == ["2 feeds", "1 vent", "1 piece"] and is_bronze(tab, 706, 150)
}

test "each pattern is cast with the channels and the pieces that it had on the board" {
  set_time_limit(120s)
  tab = open_blank_board()
  tab.set_frame_rate(4)
  for pattern in ["Mudfish", "River leaves", "Rosette"] {
    tab.click(pattern)
    planned = findings(tab)
    click_each(tab, ["Cast it", "Skip"])
    expect findings(tab) == planned[..2] + ["1 piece"]
    tab.click("Clip all")
    expect findings(tab)[2] == planned[2]
    tab.click("Back to the wax")
  }
}

test "another tab's design doesn't change the casting, even when its extras are put back" {
  tab = casting_of_u_and_dot()
  tab.click("Clip all")
  save_design(tab, blank)
  tab.click("Put back")
  expect findings(tab) == ["2 feeds", "1 vent", "1 piece"] and is_bronze(tab, 500, 965)
  tab.click("Back to the wax")
  expect findings(tab) == ["0 feeds", "0 vents", "0 pieces"]
}

// The keys go round in the order cup, feeds, vents, so two steps back from the cup is the last
// feed.
test "extras can be picked and clipped from the keyboard" {
  tab = casting_of_u_and_dot()
  tab.focus(canvas)
  press_each(tab, ["space", "right", "left", "left", "space"])
  expect findings(tab) == ["1 feed", "1 vent", "2 pieces"]
}

test "the clippers reach a fingertip's width from where a vent is drawn, and no farther" {
  tab = casting_of_u_and_dot()
  touch(tab, 748, 300)
  let_scraps_fall()
  expect findings(tab)[1] == "1 vent"
  touch(tab, 682, 300)
  let_scraps_fall()
  expect findings(tab)[1] == "0 vents"
}

// The ring is on the outer vent of the right eddy, just under the feed that holds the eddy on.
test "touching the top of a vent's ring clips that vent, and not the feed over it" {
  tab = open_tab("/")
  click_each(tab, ["Cast it", "Skip"])
  touch(tab, 729, 719)
  expect findings(tab) == ["5 feeds", "12 vents", "1 piece"]
}

test "a touch low on the cup clips it, and neither of the feeds that run into it" {
  set_time_limit(120s)
  tab = cast_two_dots()
  touch(tab, 500, 100)
  expect findings(tab) == ["2 feeds", "0 vents", "2 pieces"] and not has_cup(tab)
}

test "the mudfish's cup is clipped alone from its tip to its corner, and its feed from below that" {
  set_time_limit(120s)
  tab = cast_mudfish()
  for (x, y, feeds) in [(500.0, 100.0, 5), (500.0, 112.0, 5), (440.0, 50.0, 5), (500.0, 150.0, 4)] {
    expect has_cup(tab)
    touch(tab, x, y)
    expect findings(tab) == ["{feeds} feeds", "13 vents", "1 piece"] and not has_cup(tab)
    tab.click("Put back")
  }
}

test "letting go over a feed clips it only if the press began on the casting" {
  tab = casting_of_u_and_dot()
  touch(tab, 200, 600)
  let_scraps_fall()
  for start in [role(:button, "Clip all"), css("h2"), canvas] {
    tab.point_at(start, 20, 20)
    tab.pointer_down()
    tab.point_at(canvas, 500.0 * scale(tab), 300.0 * scale(tab))
    tab.pointer_up()
    expect findings(tab)
      == [if start == canvas { "1 feed" } else { "2 feeds" }, "1 vent", "1 piece"]
  }
}

test "a press that's held from the pour clips nothing" {
  tab = casting_of_u_and_dot()
  click_each(tab, ["Back to the wax", "Cast it"])
  hold(tab, [(500, 300)])
  tab.press_in("Skip", "enter")
  tab.pointer_up()
  expect findings(tab) == ["2 feeds", "1 vent", "1 piece"]
}
