// Choosing a backing, and how it shows.
import test_tabs { BrowserTab, TestColor, open_tab, wait }
import ../geometry { Point }
import ./visitor {
  board_with_two_dots, canvas, click_each, color, findings, has_halo, in_two, is_bronze, is_chosen,
  let_scraps_fall, open_blank_board, saved_dot, sight, stroke, touch, whole,
}

with test_tabs

// On show, (540, 500) is between two of the right-hand ribs.
test "a fitted backing makes the mudfish one piece, from the board to the show" {
  set_time_limit(120s)
  tab = open_tab("/")
  tab.set_frame_rate(4)
  expect is_chosen(tab, "None") and tab.is_disabled("Pierce")
  expect findings(tab) == ["5 feeds", "13 vents", "5 pieces"]
  click_each(tab, ["Cast it", "Skip", "Clip all", "Put it on show"])
  expect not is_bronze(tab, 540, 500)
  click_each(tab, ["Back to the clippers", "Back to the wax", "Fitted"])
  expect findings(tab) == whole and not has_halo(tab, Point(240, 892), Point(240, 913))
  click_each(tab, ["Cast it", "Skip", "Clip all", "Put it on show"])
  expect tab.name_of(canvas).ends_with("in 1 piece.") and is_bronze(tab, 540, 500)
}

test "either backing joins two dots, and each choice is one step of Undo" {
  set_time_limit(120s)
  tab = board_with_two_dots()
  expect findings(tab) == in_two and is_chosen(tab, "None")
  tab.click("Fitted")
  expect findings(tab) == whole
  expect sight(tab, 500, 636) == :backing and sight(tab, 500, 700) == :nothing
  for _ in 0..2 { tab.click("Round") }
  expect findings(tab) == whole and sight(tab, 400, 636) == :wax
  expect sight(tab, 500, 750) == :backing and sight(tab, 500, 780) == :nothing
  tab.click("Undo")
  expect is_chosen(tab, "Fitted") and not is_chosen(tab, "Round")
  tab.click("Undo")
  expect is_chosen(tab, "None") and findings(tab) == in_two and sight(tab, 500, 636) == :nothing
}

test "a backing follows the threads, and stays chosen while there are none" {
  set_time_limit(120s)
  tab = open_blank_board()
  tab.click("Round")
  expect findings(tab) == ["0 feeds", "0 vents", "0 pieces"] and tab.is_disabled("Cast it")
  expect sight(tab, 500, 650) == :nothing
  touch(tab, 400, 636)
  expect sight(tab, 500, 650) == :backing and sight(tab, 700, 700) == :nothing
  touch(tab, 935, 636)
  expect sight(tab, 70, 636) == :backing and sight(tab, 52, 636) == :nothing
  tab.click("Lift")
  stroke(tab, [(935, 636), (400, 636)])
  expect sight(tab, 500, 650) == :nothing and tab.is_disabled("Cast it") and is_chosen(tab, "Round")
}

test "Blank and the patterns have no backing, even the pattern that's on the board" {
  set_time_limit(120s)
  tab = open_tab("/")
  for start in ["Mudfish", "Rosette", "Blank", "Blank"] {
    click_each(tab, ["Fitted", start])
    expect is_chosen(tab, "None")
  }
}

test "choosing a backing keeps the threads of a save that this tab missed" {
  tab = board_with_two_dots()
  tab.store(:local, "design", saved_dot("300"), is_heard: false)
  tab.click("Fitted")
  expect sight(tab, 300, 700) == :wax and sight(tab, 278, 700) == :backing
  expect sight(tab, 600, 636) == :nothing
}

test "a backing that another tab chooses is part of its design, and outlasts Draw another" {
  set_time_limit(120s)
  tab = open_tab("/")
  click_each(tab, ["Cast it", "Skip", "Clip all", "Put it on show"])
  shown = picture(tab)
  open_tab("/").click("Round")
  expect picture(tab) == shown and shown.0.ends_with("in 5 pieces.")
  tab.click("Draw another")
  expect is_chosen(tab, "Round") and findings(tab) == whole and sight(tab, 452, 425) == :wax
}

// What the canvas is called, and the colors across its middle.
fn picture(tab: BrowserTab) -> (Text, List<TestColor>) {
  (tab.name_of(canvas), List.filled_by(20, i => color(tab, 50.0 * F64(i), 500)))
}

test "Draw another takes the backing away with the ornament that was cast" {
  set_time_limit(120s)
  tab = board_with_two_dots()
  click_each(tab, ["Round", "Cast it", "Skip", "Put it on show", "Draw another"])
  expect is_chosen(tab, "None") and tab.is_disabled("Cast it")
}

// In the mold, the backing is at (500, 790) and the left dot at (420, 733). On the cloth, they're
// at (500, 700) and (408, 630).
test "the backing shows at every step, and the threads stand out on it" {
  set_time_limit(120s)
  tab = board_with_two_dots()
  tab.set_frame_rate(4)
  click_each(tab, ["Round", "Cast it"])
  wait(3s)
  expect color(tab, 500, 790).r > color(tab, 500, 790).b + 80 and sight(tab, 420, 733) == :wax
  wait(7500ms)
  expect color(tab, 500, 790).r < 70 and color(tab, 500, 880).r > 110
  wait(8s)
  expect color(tab, 500, 790).r > 230 and color(tab, 500, 880).r < 180
  expect color(tab, 420, 733).b > color(tab, 450, 733).b + 20
  wait(7s)
  tab.click("Clip all")
  let_scraps_fall()
  expect is_bronze(tab, 500, 700) and not is_bronze(tab, 500, 770)
  expect color(tab, 404, 625).r > color(tab, 500, 700).r + 70
}
