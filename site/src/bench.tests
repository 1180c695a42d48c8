import random
import test_tabs { BrowserTab, css, open_tab, role, wait }
import ./visitor {
  board_after_my_mudfish, canvas, casting_of_u_and_dot, click_each, color, expect_title, findings,
  give_title, hold, is_bronze, let_scraps_fall, open_blank_board, press_each, save_design,
  saved_design, saved_dot, scale, sight, stroke, touch,
}
import ./wax/design { Design, blank }

with test_tabs

test "touching a vent clips just that vent" {
  tab = casting_of_u_and_dot()
  expect findings(tab) == ["2 feeds", "1 vent", "1 piece"] and is_bronze(tab, 706, 150)
  touch(tab, 716, 400)
  let_scraps_fall()
  expect findings(tab) == ["2 feeds", "0 vents", "1 piece"] and not is_bronze(tab, 706, 150)
  expect is_bronze(tab, 706, 510) and is_bronze(tab, 500, 180)
}

test "the cup falls with its feed, and a piece comes loose with its own" {
  tab = casting_of_u_and_dot()
  expect is_bronze(tab, 460, 55)
  touch(tab, 500, 300)
  let_scraps_fall()
  expect findings(tab) == ["1 feed", "1 vent", "1 piece"] and not is_bronze(tab, 460, 55)
  touch(tab, 500, 880)
  let_scraps_fall()
  expect findings(tab) == ["0 feeds", "1 vent", "2 pieces"] and is_bronze(tab, 500, 965)
}

test "touching the ornament or the cloth clips nothing" {
  tab = casting_of_u_and_dot()
  touch(tab, 500, 600)
  let_scraps_fall()
  touch(tab, 200, 600)
  let_scraps_fall()
  expect is_bronze(tab, 500, 600) and tab.is_disabled("Put back")
}

test "all the extras can be clipped at once, and put back while they're falling" {
  tab = casting_of_u_and_dot()
  tab.click("Clip all")
  expect findings(tab) == ["0 feeds", "0 vents", "2 pieces"] and tab.is_disabled("Clip all")
  wait(500ms)
  tab.click("Put back")
  let_scraps_fall()
  expect findings(tab) == ["2 feeds", "1 vent", "1 piece"] and is_bronze(tab, 706, 150)
}

test "a changed design is cast afresh, even while the last one's scraps are falling" {
  tab = casting_of_u_and_dot()
  click_each(tab, ["Clip all", "Back to the wax", "Undo", "Cast it", "Skip"])
  expect findings(tab) == ["1 feed", "1 vent", "1 piece"] and not is_bronze(tab, 500, 965)
}

test "each pattern is cast with the channels and the pieces that it had on the board" {
  set_time_limit(120s)
  tab = open_blank_board()
  tab.set_frame_rate(4)
  for pattern in ["Mudfish", "River leaves", "Rosette"] {
    tab.click(pattern)
    planned = findings(tab)
    click_each(tab, ["Cast it", "Skip"])
    expect findings(tab) == planned[..2] + ["1 piece"]
    tab.click("Clip all")
    expect findings(tab)[2] == planned[2]
    tab.click("Back to the wax")
  }
}

test "another tab's design doesn't change the casting, even when its extras are put back" {
  tab = casting_of_u_and_dot()
  tab.click("Clip all")
  save_design(tab, blank)
  tab.click("Put back")
  expect findings(tab) == ["2 feeds", "1 vent", "1 piece"] and is_bronze(tab, 500, 965)
  tab.click("Back to the wax")
  expect findings(tab) == ["0 feeds", "0 vents", "0 pieces"]
}

// The browser encodes a picture in real time, and one long wait on the test's clock takes none.
fn wait_for_download(tab: BrowserTab) {
  for _ in 0..10_000 {
    if not tab.downloads().is_empty() { return }
    wait(1ms)
  }
}

test "the casting goes on show with its title, and can be saved as a picture" {
  tab = casting_of_u_and_dot()
  tab.click("Clip all")
  tab.click("Put it on show")
  expect tab.name_of(canvas) == "Untitled ornament. Bronze, lost-wax cast, in 2 pieces."
  tab.type("Give it a title", " Horseshoe ")
  expect tab.name_of(canvas) == "Horseshoe. Bronze, lost-wax cast, in 2 pieces."
  tab.click("Save a picture")
  wait_for_download(tab)
  expect tab.downloads().size == 1
  expect tab.downloads()[0].body[1..4] == "PNG".bytes
}

// On show, the U is centered and enlarged, which puts the dot's feed at x = 354.
test "a feed that's left on is shown, until it's clipped" {
  tab = casting_of_u_and_dot()
  touch(tab, 500, 300)
  let_scraps_fall()
  touch(tab, 706, 300)
  let_scraps_fall()
  tab.click("Put it on show")
  expect is_bronze(tab, 354, 300) and is_bronze(tab, 354, 750)
  click_each(tab, ["Back to the clippers", "Clip all", "Put it on show"])
  expect is_bronze(tab, 354, 300) and not is_bronze(tab, 354, 750)
}

test "the next ornament starts with a blank board and no title" {
  tab = casting_of_u_and_dot()
  tab.click("Put it on show")
  tab.type("Give it a title", "Horseshoe")
  tab.click("Draw another")
  expect findings(tab) == ["0 feeds", "0 vents", "0 pieces"]
  touch(tab, 500, 700)
  click_each(tab, ["Cast it", "Skip", "Put it on show"])
  expect tab.name_of(canvas) == "Untitled ornament. Bronze, lost-wax cast, in 1 piece."
}

test "Draw another leaves a design that another tab has made since the casting" {
  tab = casting_of_u_and_dot()
  tab.click("Put it on show")
  other = open_tab("/")
  other.click("Rosette")
  tab.click("Draw another")
  expect findings(other) == ["1 feed", "10 vents", "1 piece"] and findings(tab) == findings(other)
}

// The keys go round in the order cup, feeds, vents, so two steps back from the cup is the last
// feed.
test "extras can be picked and clipped from the keyboard" {
  tab = casting_of_u_and_dot()
  tab.focus(canvas)
  press_each(tab, ["space", "right", "left", "left", "space"])
  expect findings(tab) == ["1 feed", "1 vent", "2 pieces"]
}

test "the clippers reach a fingertip's width from where a vent is drawn, and no farther" {
  tab = casting_of_u_and_dot()
  touch(tab, 748, 300)
  let_scraps_fall()
  expect findings(tab)[1] == "1 vent"
  touch(tab, 682, 300)
  let_scraps_fall()
  expect findings(tab)[1] == "0 vents"
}

// The ring is on the outer vent of the right eddy, just under the feed that holds the eddy on.
test "touching the top of a vent's ring clips that vent, and not the feed over it" {
  tab = open_tab("/")
  click_each(tab, ["Cast it", "Skip"])
  touch(tab, 729, 719)
  expect findings(tab) == ["5 feeds", "12 vents", "1 piece"]
}

test "letting go over a feed clips it only if the press began on the casting" {
  tab = casting_of_u_and_dot()
  touch(tab, 200, 600)
  let_scraps_fall()
  for start in [role(:button, "Clip all"), css("h2"), canvas] {
    tab.point_at(start, 20, 20)
    tab.pointer_down()
    tab.point_at(canvas, 500.0 * scale(tab), 300.0 * scale(tab))
    tab.pointer_up()
    expect findings(tab)
      == [if start == canvas { "1 feed" } else { "2 feeds" }, "1 vent", "1 piece"]
  }
}

test "a press that's held from the pour clips nothing" {
  tab = casting_of_u_and_dot()
  click_each(tab, ["Back to the wax", "Cast it"])
  hold(tab, [(500, 300)])
  tab.press_in("Skip", "enter")
  tab.pointer_up()
  expect findings(tab) == ["2 feeds", "1 vent", "1 piece"]
}

test "the title is drawn in the picture" {
  tab = casting_of_u_and_dot()
  tab.click("Put it on show")
  expect color(tab, 200, 985).r < 80
  tab.type("Give it a title", "█".repeat(40))
  expect color(tab, 200, 985).r > 150
}

test "the rosette doesn't get the mudfish's title" {
  set_time_limit(120s)
  tab = board_after_my_mudfish()
  click_each(tab, ["Rosette", "Cast it", "Skip"])
  expect_title(tab, "")
}

test "however the next casting comes about, it has every extra on and no title" {
  set_time_limit(180s)
  tab = casting_of_u_and_dot()
  for way in ["unchanged", "a stroke", "Undo", "a dropped pour", "Rosette", "a tab", "another"] {
    tab.click("Clip all")
    give_title(tab, "Before {way}")
    click_each(
      tab,
      if way == "another" { ["Put it on show", "Draw another"] } else { ["Back to the wax"] },
    )
    match way {
      "unchanged" => {}
      "a stroke" | "another" => touch(tab, 300, 700)
      "a dropped pour" => click_each(tab, ["Cast it", "Back to the wax"])
      "a tab" => tab.store(:local, "design", saved_dot("300"))
      else => tab.click(way)
    }

    planned = findings(tab)
    click_each(tab, ["Cast it", "Skip"])
    expect findings(tab) == planned[..2] + ["1 piece"] and tab.is_disabled("Put back")
    expect_title(tab, "")
  }
}

test "a casting keeps its title while it's clipped and put back" {
  tab = casting_of_u_and_dot()
  give_title(tab, "Horseshoe")
  for button in ["Clip all", "Put back"] {
    tab.click(button)
    expect_title(tab, "Horseshoe")
  }
}

test "Back to the bronze finds the mudfish as it was left" {
  set_time_limit(120s)
  tab = board_after_my_mudfish()
  tab.click("Back to the bronze")
  expect findings(tab) == ["0 feeds", "0 vents", "5 pieces"]
  tab.click("Put back")
  expect findings(tab) == ["5 feeds", "13 vents", "1 piece"]
  expect_title(tab, "My mudfish")
}

test "Cast it pours a new mudfish, though the old one could be gone back to" {
  set_time_limit(120s)
  tab = board_after_my_mudfish()
  expect tab.is_visible("Back to the bronze")
  tab.click("Cast it")
  expect tab.is_visible("Pack it in clay")
  tab.click("Skip")
  expect findings(tab) == ["5 feeds", "13 vents", "1 piece"]
  expect_title(tab, "")
}

test "a line takes away the way back to the bronze, until it's undone" {
  set_time_limit(120s)
  tab = board_after_my_mudfish()
  stroke(tab, [(150, 600), (150, 700)])
  expect not tab.is_visible("Back to the bronze")
  click_each(tab, ["Undo", "Back to the bronze"])
  expect findings(tab) == ["0 feeds", "0 vents", "5 pieces"]
}

test "there's no bronze to go back to at first, or after a dropped pour, Draw another or a reload" {
  set_time_limit(120s)
  tab = open_tab("/")
  tab.set_frame_rate(4)
  expect not tab.is_visible("Back to the bronze")
  for way in ["a dropped pour", "Draw another", "a reload"] {
    click_each(tab, ["Cast it", "Skip", "Back to the wax"])
    expect tab.is_visible("Back to the bronze")
    match way {
      "a dropped pour" => click_each(tab, ["Cast it", "Back to the wax"])
      "Draw another" => click_each(tab, ["Back to the bronze", "Put it on show", way, "Undo"])
      else => tab.reload()
    }

    expect findings(tab) == ["5 feeds", "13 vents", "5 pieces"]
      and not tab.is_visible("Back to the bronze")
  }
}

test "a tab that missed a save doesn't go back to the bronze of the design before" {
  set_time_limit(120s)
  tab = casting_of_u_and_dot()
  is_saved_first = each(true, false)
  if not is_saved_first { tab.click("Back to the wax") }
  tab.store(:local, "design", saved_dot("300"), is_heard: false)
  tab.click(if is_saved_first { "Back to the wax" } else { "Back to the bronze" })
  expect findings(tab) == ["1 feed", "0 vents", "1 piece"]
    and not tab.is_visible("Back to the bronze")
}

test "a stroke that a finger is still drawing is dropped on the way back to the bronze" {
  tab = casting_of_u_and_dot()
  tab.click("Back to the wax")
  hold(tab, [(300, 500), (300, 700)])
  tab.press_in("Back to the bronze", "enter")
  tab.pointer_up()
  tab.click("Back to the wax")
  expect sight(tab, 300, 600) == :nothing and tab.is_visible("Back to the bronze")
}

// Each of these starts and ends at the wax.
type Move = draw | undo | redo | save_elsewhere | restore_elsewhere | cast | drop_pour | reload

// What the visitor remembers of the last casting.
data Memory { design: Design, findings: List<Text>, title: Text }

fn clip_one_and_leave(tab: BrowserTab, title: Str) -> Memory {
  tab.focus(canvas)
  press_each(tab, ["right", "left", "space"])
  give_title(tab, title)
  memory = Memory { design: saved_design(tab), findings: findings(tab), title }
  tab.click("Back to the wax")
  memory
}

test "in any visit, the last casting is there as it was left, just while its design is" {
  set_time_limit(300s)
  tab = casting_of_u_and_dot()
  var last: Memory? = clip_one_and_leave(tab, "First"), rng = random.new(1), returns = 0
  var moves = List.filled_by(5 * Move.all.size, i => Move.all[i / 5])
  rng.shuffle(edit moves)
  for turn, move in [Move.undo, Move.redo] + moves {
    match move {
      :draw => touch(tab, 200 + 10.0 * F64(turn), 900)
      :undo => tab.press_in(canvas, "ctrl+z")
      :redo => tab.press_in(canvas, "ctrl+shift+z")
      :save_elsewhere => tab.store(:local, "design", saved_dot("{300 + turn}"))
      :restore_elsewhere => if last is some(memory) { save_design(tab, memory.design) }
      :cast => {
        click_each(tab, ["Cast it", "Skip"])
        last = clip_one_and_leave(tab, "Cast {turn}")
      }
      :drop_pour => click_each(tab, ["Cast it", "Back to the wax"])
      :reload => tab.reload()
    }

    if move is :drop_pour | :reload { last = none }
    if last is some(memory) and memory.design == saved_design(tab) {
      tab.click("Back to the bronze")
      expect findings(tab) == memory.findings
      expect_title(tab, memory.title)
      last = clip_one_and_leave(tab, "Back {turn}")
      returns += 1
    } else {
      expect not tab.is_visible("Back to the bronze")
    }
  }

  expect 8 <= returns <= moves.size - 8
}
