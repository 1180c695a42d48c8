// Clipping the cup, and the advice that follows. Places are on the canvas, as it's shown at the
// clippers.
import test_tabs { BrowserTab, css, open_tab }
import ./visitor { cast_mudfish, click_each, findings, is_bronze, let_scraps_fall, touch }

with test_tabs

// Both of their feeds end in the cup.
fn cast_two_dots() -> BrowserTab {
  tab = open_tab("/")
  tab.set_frame_rate(4)
  click_each(tab, ["Blank", "Twisted", "Mirror"])
  touch(tab, 300, 636)
  click_each(tab, ["Cast it", "Skip"])
  expect findings(tab) == ["2 feeds", "0 vents", "1 piece"] and has_cup(tab)
  tab
}

// This lets any scraps fall first.
fn has_cup(tab: BrowserTab) -> Bool {
  let_scraps_fall()
  is_bronze(tab, 460, 55)
}

test "a touch low on the cup clips it, and neither of the feeds that run into it" {
  set_time_limit(120s)
  tab = cast_two_dots()
  touch(tab, 500, 100)
  expect findings(tab) == ["2 feeds", "0 vents", "2 pieces"] and not has_cup(tab)
}

test "the mudfish's cup is clipped alone from its tip to its corner, and its feed from below that" {
  set_time_limit(120s)
  tab = cast_mudfish()
  for (x, y, feeds) in [(500.0, 100.0, 5), (500.0, 112.0, 5), (440.0, 50.0, 5), (500.0, 150.0, 4)] {
    expect has_cup(tab)
    touch(tab, x, y)
    expect findings(tab) == ["{feeds} feeds", "13 vents", "1 piece"] and not has_cup(tab)
    tab.click("Put back")
  }
}

fn advice(tab: BrowserTab) -> Text { tab.texts(css(".pieces span")).join("") }

test "when the cup alone held the pieces, the advice is to put it back" {
  set_time_limit(120s)
  tab = cast_two_dots()
  touch(tab, 500, 100)
  expect advice(tab) == "To keep them together, put the cup back, or join them in wax."
  touch(tab, 500, 74)
  expect findings(tab)[2] == "1 piece" and advice(tab) == "Your ornament holds together."
}

test "the advice names the feeds and the cup for as long as each is missing" {
  set_time_limit(120s)
  both = "To keep them together, put their feeds and the cup back, or join them in wax."
  tab = cast_two_dots()
  tab.click("Clip all")
  expect findings(tab) == ["0 feeds", "0 vents", "2 pieces"] and advice(tab) == both
  touch(tab, 371, 331)
  expect findings(tab) == ["1 feed", "0 vents", "2 pieces"] and advice(tab) == both
  touch(tab, 500, 74)
  expect has_cup(tab)
  expect advice(tab) == "To keep them together, put their feeds back, or join them in wax."
  touch(tab, 628, 331)
  expect findings(tab) == ["2 feeds", "0 vents", "1 piece"]
}

test "the advice doesn't name a cup that's off but isn't needed" {
  set_time_limit(120s)
  tab = cast_mudfish()
  tab.click("Clip all")
  expect findings(tab)[2] == "5 pieces"
  expect advice(tab) == "To keep them together, put their feeds back, or join them in wax."
}
