// Leaving a casting for the wax, and then casting afresh or going Back to the bronze.
import random
import test_tabs { BrowserTab, open_tab }
import ../wax/design { Design }
import ./visitor {
  board_after_my_mudfish, canvas, casting_of_u_and_dot, click_each, expect_title, findings,
  give_title, hold, is_bronze, press_each, save_design, saved_design, saved_dot, sight, stroke,
  touch,
}

with test_tabs

test "a changed design is cast afresh, even while the last one's scraps are falling" {
  tab = casting_of_u_and_dot()
  click_each(tab, ["Clip all", "Back to the wax", "Undo", "Cast it", "Skip"])
  expect findings(tab) == ["1 feed", "1 vent", "1 piece"] and not is_bronze(tab, 500, 965)
}

test "the rosette doesn't get the mudfish's title" {
  set_time_limit(120s)
  tab = board_after_my_mudfish()
  click_each(tab, ["Rosette", "Cast it", "Skip"])
  expect_title(tab, "")
}

test "however the next casting comes about, it has every extra on and no title" {
  set_time_limit(180s)
  tab = casting_of_u_and_dot()
  for way in ["unchanged", "a stroke", "Undo", "a dropped pour", "Rosette", "a tab", "another"] {
    tab.click("Clip all")
    give_title(tab, "Before {way}")
    click_each(
      tab,
      if way == "another" { ["Put it on show", "Draw another"] } else { ["Back to the wax"] },
    )
    match way {
      "unchanged" => {}
      "a stroke" | "another" => touch(tab, 300, 700)
      "a dropped pour" => click_each(tab, ["Cast it", "Back to the wax"])
      "a tab" => tab.store(:local, "design", saved_dot("300"))
      else => tab.click(way)
    }

    planned = findings(tab)
    click_each(tab, ["Cast it", "Skip"])
    expect findings(tab) == planned[..2] + ["1 piece"] and tab.is_disabled("Put back")
    expect_title(tab, "")
  }
}

test "Back to the bronze finds the mudfish as it was left" {
  set_time_limit(120s)
  tab = board_after_my_mudfish()
  tab.click("Back to the bronze")
  expect findings(tab) == ["0 feeds", "0 vents", "5 pieces"]
  tab.click("Put back")
  expect findings(tab) == ["5 feeds", "13 vents", "1 piece"]
  expect_title(tab, "My mudfish")
}

test "Cast it pours a new mudfish, though the old one could be gone back to" {
  set_time_limit(120s)
  tab = board_after_my_mudfish()
  expect tab.is_visible("Back to the bronze")
  tab.click("Cast it")
  expect tab.is_visible("Pack it in clay")
  tab.click("Skip")
  expect findings(tab) == ["5 feeds", "13 vents", "1 piece"]
  expect_title(tab, "")
}

test "a line takes away the way back to the bronze, until it's undone" {
  set_time_limit(120s)
  tab = board_after_my_mudfish()
  stroke(tab, [(150, 600), (150, 700)])
  expect not tab.is_visible("Back to the bronze")
  click_each(tab, ["Undo", "Back to the bronze"])
  expect findings(tab) == ["0 feeds", "0 vents", "5 pieces"]
}

test "there's no bronze to go back to at first, or after a dropped pour, Draw another or a reload" {
  set_time_limit(120s)
  tab = open_tab("/")
  tab.set_frame_rate(4)
  expect not tab.is_visible("Back to the bronze")
  for way in ["a dropped pour", "Draw another", "a reload"] {
    click_each(tab, ["Cast it", "Skip", "Back to the wax"])
    expect tab.is_visible("Back to the bronze")
    match way {
      "a dropped pour" => click_each(tab, ["Cast it", "Back to the wax"])
      "Draw another" => click_each(tab, ["Back to the bronze", "Put it on show", way, "Undo"])
      else => tab.reload()
    }

    expect findings(tab) == ["5 feeds", "13 vents", "5 pieces"]
      and not tab.is_visible("Back to the bronze")
  }
}

test "a tab that missed a save doesn't go back to the bronze of the design before" {
  set_time_limit(120s)
  tab = casting_of_u_and_dot()
  is_saved_first = each(true, false)
  if not is_saved_first { tab.click("Back to the wax") }
  tab.store(:local, "design", saved_dot("300"), is_heard: false)
  tab.click(if is_saved_first { "Back to the wax" } else { "Back to the bronze" })
  expect findings(tab) == ["1 feed", "0 vents", "1 piece"]
    and not tab.is_visible("Back to the bronze")
}

test "a stroke that a finger is still drawing is dropped on the way back to the bronze" {
  tab = casting_of_u_and_dot()
  tab.click("Back to the wax")
  hold(tab, [(300, 500), (300, 700)])
  tab.press_in("Back to the bronze", "enter")
  tab.pointer_up()
  tab.click("Back to the wax")
  expect sight(tab, 300, 600) == :nothing and tab.is_visible("Back to the bronze")
}

// Each of these starts and ends at the wax.
type Move = draw | undo | redo | save_elsewhere | restore_elsewhere | cast | drop_pour | reload

// What the visitor remembers of the last casting.
data Memory { design: Design, findings: List<Text>, title: Text }

fn clip_one_and_leave(tab: BrowserTab, title: Str) -> Memory {
  tab.focus(canvas)
  press_each(tab, ["right", "left", "space"])
  give_title(tab, title)
  memory = Memory { design: saved_design(tab), findings: findings(tab), title }
  tab.click("Back to the wax")
  memory
}

test "in any visit, the last casting is there as it was left, just while its design is" {
  set_time_limit(300s)
  tab = casting_of_u_and_dot()
  var last: Memory? = clip_one_and_leave(tab, "First"), rng = random.new(1), returns = 0
  var moves = List.filled_by(5 * Move.all.size, i => Move.all[i / 5])
  rng.shuffle(edit moves)
  for turn, move in [Move.undo, Move.redo] + moves {
    match move {
      :draw => touch(tab, 200 + 10.0 * F64(turn), 900)
      :undo => tab.press_in(canvas, "ctrl+z")
      :redo => tab.press_in(canvas, "ctrl+shift+z")
      :save_elsewhere => tab.store(:local, "design", saved_dot("{300 + turn}"))
      :restore_elsewhere => if last is some(memory) { save_design(tab, memory.design) }
      :cast => {
        click_each(tab, ["Cast it", "Skip"])
        last = clip_one_and_leave(tab, "Cast {turn}")
      }
      :drop_pour => click_each(tab, ["Cast it", "Back to the wax"])
      :reload => tab.reload()
    }

    if move is :drop_pour | :reload { last = none }
    if last is some(memory) and memory.design == saved_design(tab) {
      tab.click("Back to the bronze")
      expect findings(tab) == memory.findings
      expect_title(tab, memory.title)
      last = clip_one_and_leave(tab, "Back {turn}")
      returns += 1
    } else {
      expect not tab.is_visible("Back to the bronze")
    }
  }

  expect 8 <= returns <= moves.size - 8
}
