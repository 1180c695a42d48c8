// Putting an extra back, and its refusal when nothing would hold it. Places are on the canvas, as
// it's shown at the clippers.
import math { tau }
import random
import test_tabs { BrowserTab, css, wait }
import ../geometry { Point }
import ./visitor {
  bare, canvas, cast_mudfish, click_each, color, findings, hold, is_bronze, let_scraps_fall,
  press_each, says, scale, touch, untouched,
}

with test_tabs

// The feeds that hold the mudfish's eyes and eddies.
const holding_feeds: List<(F64, F64)> = [(456, 385), (544, 385), (264, 683), (728, 679)]

type Ring = solid_feed | solid_vent | dashed_feed | dashed_vent

// The ring that's painted round a place, going by how much of it is red or blue.
fn ring_at(tab: BrowserTab, x: F64, y: F64) -> Ring? {
  colors = List.filled_by(20, step => {
    place = Point(x, y).moved(tau * F64(step) / 20.0, 12)
    color(tab, place.x, place.y)
  })

  red = colors.count(seen => seen.r > seen.g + 65)
  blue = colors.count(seen => seen.g > seen.r + 45)
  if max(red, blue) < 4 { return none }
  if max(red, blue) > 16 {
    return if red > blue { :solid_feed } else { :solid_vent }
  }

  if red > blue { :dashed_feed } else { :dashed_vent }
}

fn whole_fish() -> BrowserTab {
  tab = cast_mudfish()
  tab.click("Clip all")
  expect findings(tab) == bare
  touch(tab, 456, 385)
  expect findings(tab) == ["1 feed", "0 vents", "4 pieces"]
  for (x, y) in holding_feeds[1..] { touch(tab, x, y) }
  expect findings(tab) == ["4 feeds", "0 vents", "1 piece"]
  tab
}

test "four feeds that are put back keep the mudfish whole, and it goes on show with no rings" {
  set_time_limit(120s)
  tab = whole_fish()
  expect tab.has_text(css(".story"), "Touch a dashed ring to put one back.")
  let_scraps_fall()
  for (x, y) in holding_feeds {
    expect ring_at(tab, x, y) == :solid_feed and is_bronze(tab, x, y)
  }

  expect ring_at(tab, 500, 222) == :dashed_feed and ring_at(tab, 287, 192) == :dashed_vent
  tab.click("Put it on show")
  expect tab.name_of(canvas).ends_with("in 1 piece.")

  // On show the mudfish is larger. These are its four feeds, and where the vent in its tail was.
  for (x, y) in [(446.0, 144.0), (553.0, 144.0), (213.0, 499.0), (776.0, 499.0)] {
    expect is_bronze(tab, x, y) and ring_at(tab, x, y) is none
  }

  expect not is_bronze(tab, 497, 793) and ring_at(tab, 497, 793) is none
}

test "a feed that's put back while it's falling stops falling" {
  set_time_limit(120s)
  tab = cast_mudfish()
  tab.set_frame_rate(10)
  touch(tab, 456, 385)
  expect findings(tab) == ["4 feeds", "13 vents", "2 pieces"]

  // It falls as far as the left of the tail, and the test's clock stands still from then on.
  wait(600ms)
  expect is_bronze(tab, 408, 784)
  expect ring_at(tab, 456, 385) == :dashed_feed and not is_bronze(tab, 456, 385)
  touch(tab, 456, 385)
  expect findings(tab) == untouched and tab.is_disabled("Put back")
  expect ring_at(tab, 456, 385) == :solid_feed and is_bronze(tab, 456, 385)
  expect not is_bronze(tab, 408, 784)
}

test "the cup stays off when the feed that it fell with is put back" {
  set_time_limit(120s)
  tab = cast_mudfish()
  touch(tab, 500, 222)
  expect findings(tab) == ["4 feeds", "13 vents", "1 piece"]
  touch(tab, 500, 222)
  let_scraps_fall()
  expect findings(tab) == untouched and tab.is_enabled("Put back")
  expect is_bronze(tab, 500, 180) and not is_bronze(tab, 460, 55)
  touch(tab, 500, 74)
  expect is_bronze(tab, 460, 55) and tab.is_disabled("Put back")
}

test "a touch inside two dashed rings puts back the one whose middle is nearer" {
  set_time_limit(120s)
  tab = cast_mudfish()
  for (x, y, vents) in [(294.0, 374.0, 12), (287.0, 356.0, 11), (292.0, 368.0, 12)] {
    touch(tab, x, y)
    expect findings(tab)[1] == "{vents} vents"
  }

  // Only the one that's still off is left to put back.
  touch(tab, 287, 356)
  expect findings(tab) == untouched and tab.is_disabled("Put back")
}

test "a vent is put back from beside its dashed ring, and not from where it used to run" {
  set_time_limit(120s)
  tab = cast_mudfish()
  for (x, y, vents) in [(287.0, 192.0, 12), (287.0, 100.0, 12), (307.0, 192.0, 13)] {
    touch(tab, x, y)
    expect findings(tab) == ["5 feeds", "{vents} vents", "1 piece"]
  }
}

test "the same keys clip a feed and put it back" {
  set_time_limit(120s)
  tab = cast_mudfish()
  tab.focus(canvas)
  press_each(tab, ["right", "right", "right", "space"])
  let_scraps_fall()
  expect findings(tab) == ["4 feeds", "13 vents", "2 pieces"]
  expect ring_at(tab, 456, 385) == :dashed_feed

  // The ring that's picked grows, which leaves nothing where it was.
  press_each(tab, ["right", "right", "right"])
  expect ring_at(tab, 456, 385) is none
  tab.press("space")
  expect findings(tab) == untouched
  expect tab.has_text(css(".keys"), "dashed or not. Space clips or puts back.")
}

test "the cup stays off while nothing would hold it, and doesn't float on show" {
  set_time_limit(120s)
  tab = cast_mudfish()
  tab.click("Clip all")
  let_scraps_fall()
  expect not says(tab, :nothing_would_hold)
  touch(tab, 500, 74)
  expect not is_bronze(tab, 460, 55) and ring_at(tab, 500, 74) == :dashed_feed
  expect findings(tab) == bare and tab.is_disabled("Clip all") and says(tab, :nothing_would_hold)
  touch(tab, 456, 385)
  expect not says(tab, :nothing_would_hold)
  for (x, y) in holding_feeds[1..] { touch(tab, x, y) }
  expect findings(tab) == ["4 feeds", "0 vents", "1 piece"]
  touch(tab, 500, 74)
  expect says(tab, :nothing_would_hold) and not is_bronze(tab, 460, 55)
  tab.click("Put it on show")
  expect tab.name_of(canvas).ends_with("in 1 piece.") and not says(tab, :nothing_would_hold)

  // With no cup over it, the fish fills the picture. These are its nose, the gap inside that,
  // and the feed of its left eye.
  expect is_bronze(tab, 500, 80) and not is_bronze(tab, 500, 115) and is_bronze(tab, 446, 144)
  tab.click("Back to the clippers")
  expect not says(tab, :nothing_would_hold)
}

test "Space is refused the cup too, which goes back on after its feed and then stays" {
  set_time_limit(120s)
  tab = cast_mudfish()
  tab.click("Clip all")
  let_scraps_fall()
  tab.focus(canvas)
  press_each(tab, ["right", "space"])
  expect tab.is_disabled("Clip all") and says(tab, :nothing_would_hold)
  for y in [222.0, 74.0] { touch(tab, 500, y) }
  expect findings(tab) == ["1 feed", "0 vents", "5 pieces"] and is_bronze(tab, 460, 55)
  for _ in 0..2 { touch(tab, 456, 385) }
  let_scraps_fall()
  expect findings(tab) == ["1 feed", "0 vents", "5 pieces"] and is_bronze(tab, 460, 55)
}

test "a cup that's refused while it's falling goes on falling" {
  set_time_limit(120s)
  tab = cast_mudfish()
  for y in [222.0, 74.0] { touch(tab, 500, y) }

  // The test's clock hasn't moved, so it's still at the top of its fall.
  expect says(tab, :nothing_would_hold) and is_bronze(tab, 460, 55)
  let_scraps_fall()
  expect findings(tab) == ["4 feeds", "13 vents", "1 piece"] and says(tab, :nothing_would_hold)
  expect not is_bronze(tab, 460, 55) and not is_bronze(tab, 500, 180)
}

test "the refusal stays until an extra is clipped or put back, or the visitor leaves" {
  set_time_limit(120s)
  tab = cast_mudfish()
  for way in ["a clip", "Put back", "Back to the wax", "Clip all"] {
    if tab.is_enabled("Put back") { tab.click("Put back") }
    for y in [222.0, 74.0] { touch(tab, 500, y) }
    touch(tab, 60, 1060)
    expect says(tab, :nothing_would_hold)
    if way == "a clip" { touch(tab, 456, 385) } else { tab.click(way) }
    if way == "Back to the wax" { tab.click("Back to the bronze") }
    expect not says(tab, :nothing_would_hold)
  }
}

test "the refusal is in the window, and neither moves the casting nor hides the cup's ring" {
  set_time_limit(120s)
  tab = cast_mudfish()
  for (width, height) in [(1280, 800), (320, 568), (740, 360)] {
    tab.click("Clip all")
    tab.resize(width, height)
    tab.scroll_by(css("html"), 0, -2000)
    hold(tab, [(500, 74)])
    casting = tab.bounding_box(canvas)
    tab.pointer_up()
    box = tab.bounding_box(css(".refusal p"))
    expect tab.bounding_box(canvas) == casting and box.y > casting.y + 100.0 * scale(tab)
    expect box.x >= 0.0 and box.x + box.width <= F64(width) and box.y + box.height <= F64(height)
    tab.click("Put back")
  }
}

test "the extras that were put back are still on after Back to the bronze, with the title" {
  set_time_limit(120s)
  tab = whole_fish()
  tab.click("Put it on show")
  tab.type("Give it a title", "Whole fish")
  tab.click("Back to the clippers")
  touch(tab, 706, 192)
  expect findings(tab) == ["4 feeds", "1 vent", "1 piece"]
  click_each(tab, ["Back to the wax", "Back to the bronze"])
  expect findings(tab) == ["4 feeds", "1 vent", "1 piece"]
  expect ring_at(tab, 706, 192) == :solid_vent and ring_at(tab, 287, 192) == :dashed_vent
  tab.click("Put it on show")
  expect tab.name_of(canvas) == "Whole fish. Bronze, lost-wax cast, in 1 piece."
  click_each(tab, ["Back to the clippers", "Clip all"])
  expect findings(tab) == bare
}

// The cup, its feed, the four feeds that hold a piece, and two vents.
const rings: List<(F64, F64)> =
  [(500.0, 74.0), (500.0, 222.0)] + holding_feeds + [(287.0, 192.0), (706.0, 192.0)]

test "after any touches, the counts and Back to the bronze have just the extras that were left on" {
  set_time_limit(180s)
  tab = cast_mudfish()
  var is_on = List.filled(rings.size, true), rng = random.new(1)
  var touches = List.filled_by(5 * rings.size, i => i / 5)
  rng.shuffle(edit touches)
  for turn, ring in touches {
    touch(tab, rings[ring].0, rings[ring].1)
    is_on[ring] = not is_on[ring]

    // Without its feed, the cup falls, and can't be put back.
    expect says(tab, :nothing_would_hold) == (ring == 0 and not is_on[1])
    if not is_on[1] { is_on[0] = false }
    if turn % 10 == 9 {
      click_each(tab, ["Back to the wax", "Back to the bronze"])
      expect rings.map(((x, y)) => is_bronze(tab, x, y)) == is_on
    }

    expect findings(tab) == [
      is_on[1..6].count(on => on).with_noun("feed", "feeds"),
      "{13 - is_on[6..].count(on => not on)} vents",
      (5 - is_on[2..6].count(on => on)).with_noun("piece", "pieces"),
    ]

    expect tab.is_disabled("Put back") == is_on.all(on => on)
  }
}
