// Clipping the cup. Places are on the canvas, as it's shown at the clippers.
import test_tabs { BrowserTab, open_tab, wait }
import ./dashed_rings { cast_mudfish, touch }
import ./visitor { click_each, findings, is_bronze }

with test_tabs

// Both of their feeds end in the cup.
fn cast_two_dots() -> BrowserTab {
  tab = open_tab("/")
  tab.set_frame_rate(4)
  click_each(tab, ["Blank", "Twisted", "Mirror"])
  touch(tab, 300, 636)
  click_each(tab, ["Cast it", "Skip"])
  expect findings(tab) == ["2 feeds", "0 vents", "1 piece"] and has_cup(tab)
  tab
}

// This lets any scraps fall first.
fn has_cup(tab: BrowserTab) -> Bool {
  wait(2s)
  is_bronze(tab, 460, 55)
}

test "a touch low on the cup clips it, and neither of the feeds that run into it" {
  set_time_limit(120s)
  tab = cast_two_dots()
  touch(tab, 500, 100)
  expect findings(tab) == ["2 feeds", "0 vents", "2 pieces"] and not has_cup(tab)
}

test "the mudfish's cup is clipped alone from its tip to its corner, and its feed from below that" {
  set_time_limit(120s)
  tab = cast_mudfish()
  for (x, y, feeds) in [(500.0, 100.0, 5), (500.0, 112.0, 5), (440.0, 50.0, 5), (500.0, 150.0, 4)] {
    expect has_cup(tab)
    touch(tab, x, y)
    expect findings(tab) == ["{feeds} feeds", "13 vents", "1 piece"] and not has_cup(tab)
    tab.click("Put back")
  }
}
