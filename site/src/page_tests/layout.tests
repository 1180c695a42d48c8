// How the screens fit a desktop and a phone.
import test_tabs { BoundingBox, css, open_tab }
import ./visitor { click_each, is_chosen }

with test_tabs

test "every screen fits a phone" {
  set_time_limit(120s)
  tab = open_tab("/")
  tab.resize(360, 740)
  for button in ["Rosette", "Cast it", "Skip", "Put it on show"] {
    tab.click(button)
    expect not tab.overflows_horizontally(css("html"))
    expect tab.bounding_box(css("canvas")).y >= 0.0
  }
}

test "Back to the bronze fits a desktop and a phone" {
  set_time_limit(120s)
  tab = open_tab("/")
  click_each(tab, ["Cast it", "Skip", "Back to the wax"])
  for (width, height) in [(1280, 800), (360, 740)] {
    tab.resize(width, height)
    (box, panel) = (tab.bounding_box("Back to the bronze"), tab.bounding_box(css(".panel")))
    expect box.x >= panel.x and box.x + box.width <= panel.x + panel.width
    expect tab.bounding_boxes(css("button, canvas")).count(other => other.overlaps(box)) == 1
    expect not tab.overflows_horizontally("Back to the bronze")
    expect not tab.overflows_horizontally(css("html"))
  }
}

fn is_in_window(box: BoundingBox, width: F64, height: F64) -> Bool {
  box.x >= 0.0 and box.y >= 0.0 and box.x + box.width <= width and box.y + box.height <= height
}

test "at 1280 by 800, every button beside the board shows without scrolling" {
  set_time_limit(120s)
  tab = open_tab("/")
  tab.resize(1280, 800)
  click_each(tab, ["Cast it", "Skip", "Back to the wax"])
  expect tab.is_visible("Back to the bronze") and tab.bounding_box(css("main")).height <= 800.0
  expect tab.bounding_boxes(css("button")).all(box => is_in_window(box, 1280, 800))
}

test "on a phone of 390 by 800, the board, its counts, Undo and Cast it are in view together" {
  set_time_limit(120s)
  tab = open_tab("/")
  tab.resize(390, 800)
  boxes = [css("canvas"), css(".findings"), "Undo", "Cast it"].map(part => tab.bounding_box(part))
  expect boxes.all(
    box => is_in_window(box, 390, 800) and boxes.count(other => other.overlaps(box)) == 1
  )

  // No button is stuck behind those two.
  for button in ["Round", "Pierce", "Beaded", "Six"] {
    tab.click(button)
    expect is_chosen(tab, button) and is_in_window(tab.bounding_box("Undo"), 390, 800)
  }
}
