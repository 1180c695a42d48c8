// The pieces that the board counts, its advice on them, and the halos round the loose ones.
import test_tabs { BrowserTab, open_tab }
import ../geometry { Point }
import ./visitor {
  board_with_two_dots, click_each, color, findings, has_halo, in_two, open_blank_board, stroke,
  touch,
}

with test_tabs

test "the board advises joining the pieces just while there are several" {
  advice = "Join them in wax, or add a backing."
  tab = open_blank_board()
  expect not tab.is_visible(advice)
  touch(tab, 400, 636)
  expect findings(tab)[2] == "1 piece" and not tab.is_visible(advice)
  touch(tab, 600, 636)
  expect findings(tab)[2] == "2 pieces" and tab.is_visible(advice)
  stroke(tab, [(400, 636), (600, 636)])
  expect findings(tab)[2] == "1 piece" and not tab.is_visible(advice)
}

test "the board advises adding a backing, or mending a cut once it has one" {
  set_time_limit(120s)
  advice = ["Join them in wax, or add a backing.", "Join them in wax, or mend a cut."]
  tab = board_with_two_dots()
  expect advice.map(words => tab.is_visible(words)) == [true, false]
  click_each(tab, ["Round", "Pierce"])
  expect not advice.any(words => tab.is_visible(words))
  stroke(tab, [(500, 480), (500, 790)])
  expect findings(tab) == in_two and advice.map(words => tab.is_visible(words)) == [false, true]
  tab.click("None")
  expect advice.map(words => tab.is_visible(words)) == [true, false]
}

test "the mudfish's eyes and eddies have halos on the board, and nowhere else" {
  set_time_limit(120s)
  tab = open_tab("/")
  for x in [452.0, 548.0] { expect has_halo(tab, Point(x, 455), Point(x, 476)) }
  for x in [240.0, 760.0] { expect has_halo(tab, Point(x, 892), Point(x, 913)) }
  expect not has_halo(tab, Point(276, 443), Point(276, 464))

  // On the cloth, the left eddy's halo would be here.
  click_each(tab, ["Cast it", "Skip"])
  expect not has_halo(tab, Point(261, 865), Point(261, 886))
}

// A halo's line starts at its upper left, where a sharp join would stick out along y = 382.
test "no spike, dark or white, comes off the halo round either of the mudfish's eyes" {
  tab = open_tab("/")
  for x in [420.0, 422.0, 514.0, 517.0, 520.0] {
    shades = [378.0, 380.0, 381.0, 382.0, 383.0].map(y => color(tab, x, y).r)
    expect shades.all(shade => (shade - shades[0]).abs() < 15)
  }
}

fn dots_with_halos(tab: BrowserTab) -> List<F64> {
  [400.0, 600.0].filter(x => has_halo(tab, Point(x, 652), Point(x, 673)))
}

test "the halo moves to the other dot when its own gets more wax" {
  set_time_limit(120s)
  tab = open_blank_board()
  for x in [600.0, 400.0] { touch(tab, x, 636) }
  expect dots_with_halos(tab) == [600.0]
  stroke(tab, [(600, 636), (600, 560)])
  expect dots_with_halos(tab) == [400.0]
  stroke(tab, [(400, 636), (600, 636)])
  expect dots_with_halos(tab).is_empty()
}

// The bars are 7 apart, which leaves no cell of clay between them.
test "two threads that are too close to need a feed between them are seen to be joined" {
  tab = open_blank_board()
  for y in [502.5, 537.5] { stroke(tab, [(400, y), (600, y)]) }
  expect findings(tab) == ["1 feed", "0 vents", "1 piece"] and color(tab, 500, 520).r > 120
}

test "two fine tips that overlap by 6.9 are one piece, and neither has a halo" {
  set_time_limit(120s)
  tab = open_blank_board()
  tab.click("Fine")
  stroke(tab, [(499, 603), (599, 703)])
  stroke(tab, [(494, 598), (394, 498)])
  expect findings(tab)[0] == "1 feed" and findings(tab)[2] == "1 piece"
  for (x, y) in [(549.0, 653.0), (444.0, 548.0)] {
    expect not has_halo(tab, Point(x - 6.0, y + 6.0), Point(x - 24.0, y + 24.0))
  }

  // The halo does show there once the upper thread is drawn clear of the other.
  tab.click("Undo")
  stroke(tab, [(470, 574), (394, 498)])
  expect has_halo(tab, Point(438, 554), Point(420, 572))
}
