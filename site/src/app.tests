// The page as a whole. The tests of each thing that a visitor does are in page_tests/.
import test_tabs { css, open_tab, role }
import ./page_tests/visitor { canvas, click_each, findings, save_picture, touch }

with test_tabs

// The mudfish's pieces are its body, two eyes and two eddies. Its pockets are the two humps of the
// whiskers, three turns in each whisker's coil, two in each eddy, and the fork of the tail.
test "the page opens with an example, which can be cleared away" {
  tab = open_tab("/")
  expect findings(tab) == ["5 feeds", "13 vents", "5 pieces"]
  tab.click("Blank")
  expect findings(tab) == ["0 feeds", "0 vents", "0 pieces"]
}

// Halfway is (280, 636), and a visitor's tap is seldom just there.
test "the example visit in README.md goes as it's shown" {
  set_time_limit(180s)
  (x, y) = each((280.0, 636.0), (263.0, 617.0), (302.0, 659.0))
  tab = open_tab("/")
  tab.set_frame_rate(4)
  expect findings(tab) == ["5 feeds", "13 vents", "5 pieces"]
  tab.click("Blank")
  expect findings(tab) == ["0 feeds", "0 vents", "0 pieces"]
  tab.click("Ring")
  touch(tab, x, y)
  expect findings(tab) == ["2 feeds", "0 vents", "2 pieces"]
  click_each(tab, ["Cast it", "Skip"])
  expect findings(tab) == ["2 feeds", "0 vents", "1 piece"]
  tab.click("Clip all")
  expect findings(tab) == ["0 feeds", "0 vents", "2 pieces"]
  click_each(tab, ["Back to the wax", "Fitted"])
  expect findings(tab) == ["1 feed", "0 vents", "1 piece"]
  click_each(tab, ["Cast it", "Skip", "Clip all"])
  expect findings(tab) == ["0 feeds", "0 vents", "1 piece"]
  tab.click("Put it on show")
  tab.type("Give it a title", "Two rings")
  expect tab.name_of(canvas) == "Two rings. Bronze, lost-wax cast, in 1 piece."
  save_picture(tab)
  expect tab.downloads().map(file => file.name) == ["my-bronze.png"]
}

test "on every screen, a canvas that takes the focus shows its keys while it has it" {
  set_time_limit(120s)
  tab = open_tab("/")
  var shown = 0
  for button in ["Rosette", "Cast it", "Skip", "Put it on show"] {
    tab.press_in(button, "enter")
    expect not tab.has_text(css(".scene"), "Space")
    if tab.count(css("canvas[tabindex]")) == 0 { continue }
    tab.focus(css("canvas"))
    expect tab.has_text(css(".scene"), "Space")
    shown += 1
  }

  expect shown == 2
}

test "the note on the casters opens and closes" {
  tab = open_tab("/")
  tab.click("Who are the casters of Benin City?")
  expect tab.has_text(role(:dialog), "Igun Street")
  tab.click("Close")
  expect tab.count(role(:dialog)) == 0
}

test "random steps break nothing" {
  set_time_limit(120s)
  tab = open_tab("/")
  tab.set_frame_rate(4)
  tab.run_random_steps(40)
}
