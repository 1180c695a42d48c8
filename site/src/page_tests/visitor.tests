// What a visitor does and sees, and the setups that the page tests share. Places are given on the
// canvas of 1000 by 1120.
import json
import math { tau }
import test_tabs { BrowserTab, Role, TestColor, css, open_tab, role, wait }
import ../geometry { Point, spaced }
import ../wax/design { Design }

pub const canvas = css("canvas")

pub fn scale(tab: BrowserTab) -> F64 { tab.bounding_box(canvas).width / 1000.0 }

pub fn click_each(tab: BrowserTab, buttons: [Str]) {
  for button in buttons { tab.click(button) }
}

pub fn press_each(tab: BrowserTab, keys: [Str]) {
  for key in keys { tab.press(key) }
}

// Presses at the first place and drags through the rest, without letting go.
pub fn hold(tab: BrowserTab, places: [(F64, F64)]) {
  factor = scale(tab)
  for i, (x, y) in places {
    tab.point_at(canvas, x * factor, y * factor)
    if i == 0 { tab.pointer_down() }
  }
}

pub fn stroke(tab: BrowserTab, places: [(F64, F64)]) {
  hold(tab, places)
  tab.pointer_up()
}

pub fn touch(tab: BrowserTab, x: F64, y: F64) { stroke(tab, [(x, y)]) }

// What has just been clipped is still in the picture until then.
pub fn let_scraps_fall() { wait(2s) }

// Moves the keyboard's brush in fine steps, by one of two opposite keys.
pub fn nudge(tab: BrowserTab, distance: F64, back: Str, forward: Str) {
  for _ in 0..(distance.abs() / 2.0).round().to_int_clamped() {
    tab.press("shift+{if distance < 0.0 { back } else { forward }}")
  }
}

// These two start and end at the clippers.
pub fn give_title(tab: BrowserTab, words: Str) {
  tab.click("Put it on show")
  tab.type("Give it a title", words)
  tab.click("Back to the clippers")
}

pub fn expect_title(tab: BrowserTab, words: Str) {
  tab.click("Put it on show")
  expect tab.value("Give it a title") == words
  expect tab.name_of(canvas).cut('.').0 == if words == "" { "Untitled ornament" } else { words }
  tab.click("Back to the clippers")
}

// The browser encodes a picture in real time, and one long wait on the test's clock takes none.
pub fn save_picture(tab: BrowserTab) {
  tab.click("Save a picture")
  for _ in 0..10_000 {
    if not tab.downloads().is_empty() { return }
    wait(1ms)
  }
}

pub fn saved_dot(x: Str) -> Text {
  `{"threads": [{"style": "thick", "points": [{"y": 700, "x": ` + x + `}]}]}`
}

pub fn saved_design(tab: BrowserTab) -> Design {
  json.decode<Design>(tab.stored(:local, "design") else panic("nothing is saved"))
}

// Saves a design as another tab would.
pub fn save_design(tab: BrowserTab, design: Design, is_heard: Bool = true) {
  tab.store(:local, "design", json.encode(design), is_heard: is_heard)
}

pub fn findings(tab: BrowserTab) -> List<Text> { tab.texts(css(".findings strong")) }

// The words that can show over the canvas, and how a screen reader is told of each.
pub table Notice     | role: Role | words: Str {
  too_much_wax       | :alert     | "That’s more wax than the board can hold. Lift a thread, or draw a shorter one."
  too_much_cutting   | :alert     | "That’s more cutting than the board can hold. Lift something, or make a shorter cut."
  backing_dropped    | :status    | "The backing has dropped out. Lay a thread on it, or mend a cut."
  nothing_would_hold | :alert     | "Nothing would hold it. Put its feed back first."
}

pub fn says(tab: BrowserTab, notice: Notice) -> Bool {
  expect tab.is_visible(notice.words) == tab.texts(role(notice.role)).has(notice.words)
  tab.is_visible(notice.words)
}

pub fn is_chosen(tab: BrowserTab, button: Str) -> Bool {
  tab.attribute(button, "aria-pressed") == "true"
}

pub fn color(tab: BrowserTab, x: F64, y: F64) -> TestColor {
  factor = scale(tab)
  tab.color_at(canvas, x * factor, y * factor)
}

pub fn is_bronze(tab: BrowserTab, x: F64, y: F64) -> Bool {
  seen = color(tab, x, y)
  seen.r > seen.b + 30
}

// Whether the casting at the clippers has its cup. This lets any scraps fall first.
pub fn has_cup(tab: BrowserTab) -> Bool {
  let_scraps_fall()
  is_bronze(tab, 460, 55)
}

pub type Sight = wax | backing | feed | vent | nothing

// What's at a place on the board, going by its color.
pub fn sight(tab: BrowserTab, x: F64, y: F64) -> Sight {
  seen = color(tab, x, y)
  if seen.b > seen.r + 30 { return :vent }
  if seen.r > seen.g + 70 { return :feed }
  if seen.r > 180 { :wax } else if seen.r > 125 { :backing } else { :nothing }
}

// Whether a white dash of a loose piece's halo is on the way from one place to another. A dash can
// have a gap just there, so this also looks a little to each side.
pub fn has_halo(tab: BrowserTab, from: Point, to: Point) -> Bool {
  across = from.angle_to(to) + tau / 4.0
  spaced([from, to], 3).any(point => [0.0, -6.0, 6.0].any(aside => {
    place = point.moved(across, aside)
    seen = color(tab, place.x, place.y)
    min(seen.r, seen.b) > 225
  }))
}

// The counts of a design that needs no vent, in one piece or in two.
pub const whole: List<Text> = ["1 feed", "0 vents", "1 piece"]
pub const in_two: List<Text> = ["2 feeds", "0 vents", "2 pieces"]

// The mudfish's counts at the clippers, with all its extras on and with none.
pub const untouched: List<Text> = ["5 feeds", "13 vents", "1 piece"]
pub const bare: List<Text> = ["0 feeds", "0 vents", "5 pieces"]

pub fn open_blank_board() -> BrowserTab {
  tab = open_tab("/")
  click_each(tab, ["Blank", "Thick", "Once"])
  tab
}

pub fn board_with_two_dots() -> BrowserTab {
  tab = open_blank_board()
  for x in [400.0, 600.0] { touch(tab, x, 636) }
  tab
}

// A U whose taller arm is right under the cup, and whose other arm is right under a vent's outlet.
// So it has one upright feed at x = 500, and one upright vent at x = 724.
pub fn draw_u(tab: BrowserTab) {
  stroke(tab, [(500, 400), (500, 800)])
  stroke(tab, [(500, 800), (724, 800)])
  stroke(tab, [(724, 800), (724, 500)])
}

// The U, and a loose dot below it. On the cloth, the U's arms run down x = 500 and x = 706, and the
// dot is at (500, 965).
pub fn casting_of_u_and_dot() -> BrowserTab {
  tab = open_blank_board()
  tab.set_frame_rate(4)
  draw_u(tab)
  touch(tab, 500, 1000)
  tab.click("Cast it")
  tab.click("Skip")
  tab
}

pub fn cast_mudfish() -> BrowserTab {
  tab = open_tab("/")
  tab.set_frame_rate(4)
  click_each(tab, ["Cast it", "Skip"])
  expect findings(tab) == untouched
  tab
}

// The mudfish has been cast, clipped bare and titled, and the visitor has gone back to the wax.
pub fn board_after_my_mudfish() -> BrowserTab {
  tab = open_tab("/")
  tab.set_frame_rate(4)
  click_each(tab, ["Cast it", "Skip", "Clip all"])
  give_title(tab, "My mudfish")
  tab.click("Back to the wax")
  tab
}

// Both of the dots' feeds end in the cup.
pub fn cast_two_dots() -> BrowserTab {
  tab = open_tab("/")
  tab.set_frame_rate(4)
  click_each(tab, ["Blank", "Twisted", "Mirror"])
  touch(tab, 300, 636)
  click_each(tab, ["Cast it", "Skip"])
  expect findings(tab) == ["2 feeds", "0 vents", "1 piece"] and has_cup(tab)
  tab
}
