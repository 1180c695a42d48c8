import test_tabs { BoundingBox, css, open_tab, role }
import ./art/bronze { bronze_scale }
import ./art/targets { targets_of }
import ./geometry { Point, sheet_center }
import ./job { mold_for }
import ./visitor { click_each, color, findings, is_chosen, is_marked, sight }
import ./wax/patterns { Pattern }

with test_tabs

// The mudfish's pieces are its body, two eyes and two eddies. Its pockets are the two humps of the
// whiskers, three turns in each whisker's coil, two in each eddy, and the fork of the tail.
test "the page opens with an example, which can be cleared away" {
  tab = open_tab("/")
  expect findings(tab) == ["5 feeds", "13 vents", "5 pieces"]
  tab.click("Blank")
  expect findings(tab) == ["0 feeds", "0 vents", "0 pieces"]
}

test "the mudfish's eyes and eddies are marked on the board, and nowhere else" {
  set_time_limit(120s)
  tab = open_tab("/")
  for x in [452.0, 548.0] { expect is_marked(tab, Point(x, 455), Point(x, 476)) }
  for x in [240.0, 760.0] { expect is_marked(tab, Point(x, 892), Point(x, 913)) }
  expect not is_marked(tab, Point(276, 443), Point(276, 464))

  // On the cloth, the left eddy's mark would be here.
  click_each(tab, ["Cast it", "Skip"])
  expect not is_marked(tab, Point(261, 865), Point(261, 886))
}

// A mark's line starts at its upper left, where a sharp join would stick out along y = 382.
test "no spike, dark or white, comes off the mark round either of the mudfish's eyes" {
  tab = open_tab("/")
  for x in [420.0, 422.0, 514.0, 517.0, 520.0] {
    shades = [378.0, 380.0, 381.0, 382.0, 383.0].map(y => color(tab, x, y).r)
    expect shades.all(shade => (shade - shades[0]).abs() < 15)
  }
}

test "each pattern gets its own channels" {
  tab = open_tab("/")
  tab.click("River leaves")
  expect findings(tab)[0] == "2 feeds"
}

test "every channel of the mudfish is painted on the board, and then in bronze" {
  channels = targets_of(mold_for(Pattern.mudfish.design())).filter(target => target.extra != :cup)
  expect channels.size == 18
  tab = open_tab("/")
  for channel in channels {
    expect sight(tab, channel.middle().x, channel.middle().y).name == channel.kind.name
  }

  click_each(tab, ["Cast it", "Skip"])
  for channel in channels {
    place = sheet_center.toward(channel.middle(), bronze_scale)
    seen = color(tab, place.x, place.y)
    expect seen.r > seen.b + 30
  }
}

test "on every screen, a canvas that takes the focus shows its keys while it has it" {
  set_time_limit(120s)
  tab = open_tab("/")
  var shown = 0
  for button in ["Rosette", "Cast it", "Skip", "Put it on show"] {
    tab.press_in(button, "enter")
    expect not tab.has_text(css(".scene"), "Space")
    if tab.count(css("canvas[tabindex]")) == 0 { continue }
    tab.focus(css("canvas"))
    expect tab.has_text(css(".scene"), "Space")
    shown += 1
  }

  expect shown == 2
}

test "the note on the casters opens and closes" {
  tab = open_tab("/")
  tab.click("Who are the casters of Benin City?")
  expect tab.has_text(role(:dialog), "Igun Street")
  tab.click("Close")
  expect tab.count(role(:dialog)) == 0
}

test "every screen fits a phone" {
  set_time_limit(120s)
  tab = open_tab("/")
  tab.resize(360, 740)
  for button in ["Rosette", "Cast it", "Skip", "Put it on show"] {
    tab.click(button)
    expect not tab.overflows_horizontally(css("html"))
    expect tab.bounding_box(css("canvas")).y >= 0.0
  }
}

test "Back to the bronze fits a desktop and a phone" {
  set_time_limit(120s)
  tab = open_tab("/")
  click_each(tab, ["Cast it", "Skip", "Back to the wax"])
  for (width, height) in [(1280, 800), (360, 740)] {
    tab.resize(width, height)
    (box, panel) = (tab.bounding_box("Back to the bronze"), tab.bounding_box(css(".panel")))
    expect box.x >= panel.x and box.x + box.width <= panel.x + panel.width
    expect tab.bounding_boxes(css("button, canvas")).count(other => other.overlaps(box)) == 1
    expect not tab.overflows_horizontally("Back to the bronze")
    expect not tab.overflows_horizontally(css("html"))
  }
}

fn is_in_window(box: BoundingBox, width: F64, height: F64) -> Bool {
  box.x >= 0.0 and box.y >= 0.0 and box.x + box.width <= width and box.y + box.height <= height
}

test "at 1280 by 800, every button beside the board shows without scrolling" {
  set_time_limit(120s)
  tab = open_tab("/")
  tab.resize(1280, 800)
  click_each(tab, ["Cast it", "Skip", "Back to the wax"])
  expect tab.is_visible("Back to the bronze") and tab.bounding_box(css("main")).height <= 800.0
  expect tab.bounding_boxes(css("button")).all(box => is_in_window(box, 1280, 800))
}

test "on a phone of 390 by 800, the board, its counts, Undo and Cast it are in view together" {
  set_time_limit(120s)
  tab = open_tab("/")
  tab.resize(390, 800)
  boxes = [css("canvas"), css(".findings"), "Undo", "Cast it"].map(part => tab.bounding_box(part))
  expect boxes.all(
    box => is_in_window(box, 390, 800) and boxes.count(other => other.overlaps(box)) == 1
  )

  // No button is stuck behind those two.
  for button in ["Round", "Pierce", "Beaded", "Six"] {
    tab.click(button)
    expect is_chosen(tab, button) and is_in_window(tab.bounding_box("Undo"), 390, 800)
  }
}

test "random steps break nothing" {
  set_time_limit(120s)
  tab = open_tab("/")
  tab.set_frame_rate(4)
  tab.run_random_steps(40)
}
