// What a visitor does and sees, for the page tests. Places are given on the sheet.
import json { Json }
import math { tau }
import test_tabs { BrowserTab, TestColor, css, open_tab, wait }
import ./geometry { Point, spaced }
import ./wax/design { Design }
import ./wax/thread { Thread }

pub const canvas = css("canvas")

pub fn open_blank_board() -> BrowserTab {
  tab = open_tab("/")
  click_each(tab, ["Blank", "Thick", "Once"])
  tab
}

pub fn scale(tab: BrowserTab) -> F64 { tab.bounding_box(canvas).width / 1000.0 }

pub fn click_each(tab: BrowserTab, buttons: [Str]) {
  for button in buttons { tab.click(button) }
}

pub fn press_each(tab: BrowserTab, keys: [Str]) {
  for key in keys { tab.press(key) }
}

// Presses at the first place and drags through the rest, without letting go.
pub fn hold(tab: BrowserTab, places: [(F64, F64)]) {
  factor = scale(tab)
  for i, (x, y) in places {
    tab.point_at(canvas, x * factor, y * factor)
    if i == 0 { tab.pointer_down() }
  }
}

pub fn stroke(tab: BrowserTab, places: [(F64, F64)]) {
  hold(tab, places)
  tab.pointer_up()
}

pub fn touch(tab: BrowserTab, x: F64, y: F64) { stroke(tab, [(x, y)]) }

// What has just been clipped is still in the picture until then.
pub fn let_scraps_fall() { wait(2s) }

// A U whose taller arm is right under the cup, and whose other arm is right under a vent's outlet.
// So it has one upright feed at x = 500, and one upright vent at x = 724.
pub fn draw_u(tab: BrowserTab) {
  stroke(tab, [(500, 400), (500, 800)])
  stroke(tab, [(500, 800), (724, 800)])
  stroke(tab, [(724, 800), (724, 500)])
}

pub fn saved_dot(x: Str) -> Text {
  `{"threads": [{"style": "thick", "points": [{"y": 700, "x": ` + x + `}]}]}`
}

data Saved { threads: List<Thread> }
Saved is Json

pub fn saved_design(tab: BrowserTab) -> Design {
  json.decode<Design>(tab.stored(:local, "design") else panic("nothing is saved"))
}

pub fn saved_threads(tab: BrowserTab) -> List<Thread> {
  json.decode<Saved>(tab.stored(:local, "design") else panic("nothing is saved")).threads
}

// Saves a design as another tab would.
pub fn save_threads(tab: BrowserTab, threads: [Thread]) {
  tab.store(:local, "design", json.encode(Saved { threads }))
}

pub fn findings(tab: BrowserTab) -> List<Text> { tab.texts(css(".findings strong")) }

pub fn is_chosen(tab: BrowserTab, button: Str) -> Bool {
  tab.attribute(button, "aria-pressed") == "true"
}

pub fn color(tab: BrowserTab, x: F64, y: F64) -> TestColor {
  factor = scale(tab)
  tab.color_at(canvas, x * factor, y * factor)
}

pub fn is_bronze(tab: BrowserTab, x: F64, y: F64) -> Bool {
  seen = color(tab, x, y)
  seen.r > seen.b + 30
}

pub type Sight = wax | backing | feed | vent | nothing

// What's at a place on the board, going by its color.
pub fn sight(tab: BrowserTab, x: F64, y: F64) -> Sight {
  seen = color(tab, x, y)
  if seen.b > seen.r + 30 { return :vent }
  if seen.r > seen.g + 70 { return :feed }
  if seen.r > 180 { :wax } else if seen.r > 125 { :backing } else { :nothing }
}

// Whether a white dash of a loose piece's mark is on the way from one place to another. A dash can
// have a gap just there, so this also looks a little to each side.
pub fn is_marked(tab: BrowserTab, from: Point, to: Point) -> Bool {
  across = from.angle_to(to) + tau / 4.0
  spaced([from, to], 3).any(point => [0.0, -6.0, 6.0].any(aside => {
    place = point.moved(across, aside)
    seen = color(tab, place.x, place.y)
    min(seen.r, seen.b) > 225
  }))
}
