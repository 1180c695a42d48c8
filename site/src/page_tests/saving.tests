// What a reload, Undo and other tabs do to the design.
import test_tabs { open_blank_tab }
import ./visitor { draw_u, findings, is_chosen, open_blank_board, saved_dot, sight, touch }

with test_tabs

test "a design outlasts a reload" {
  tab = open_blank_board()
  draw_u(tab)
  tab.reload()
  expect findings(tab) == ["1 feed", "1 vent", "1 piece"] and sight(tab, 724, 700) == :wax
}

test "another tab's design shows here, and can't be undone from here" {
  tab = open_blank_board()
  tab.store(:local, "design", saved_dot("300"))
  expect sight(tab, 300, 700) == :wax and tab.is_disabled("Undo")
}

test "Undo goes back 100 steps, and no more" {
  set_time_limit(120s)
  tab = open_blank_board()
  for step in 0..101 { tab.click(["Round", "Fitted", "None"][step % 3]) }
  for _ in 0..100 { tab.click("Undo") }
  expect tab.is_disabled("Undo") and is_chosen(tab, "Round")
}

test "a tab that slept through another's stroke doesn't erase it" {
  tab = open_blank_board()
  tab.store(:local, "design", saved_dot("300"), is_heard: false)
  touch(tab, 700, 700)
  tab.reload()
  expect sight(tab, 300, 700) == :wax and sight(tab, 700, 700) == :wax
}

test "whatever a tab that missed a save does next, that save is at most an Undo away" {
  set_time_limit(120s)
  tab = open_blank_board()
  for y in [500.0, 700.0, 900.0] { touch(tab, 700, y) }
  tab.click("Undo")
  tab.store(:local, "design", saved_dot("300"), is_heard: false)
  button = each("Line", "Lift", "Undo", "Redo", "Blank", "Rosette")
  tab.click(button)
  if button is "Line" | "Lift" { touch(tab, 700, 500) }
  if button is "Blank" | "Rosette" { tab.click("Undo") }
  tab.reload()
  expect sight(tab, 300, 700) == :wax
}

test "a saved design that's far off the board gives way to the example" {
  tab = open_blank_tab()
  tab.store(:local, "design", saved_dot("1e15"))
  tab.visit("/")
  expect findings(tab)[0] == "5 feeds"
}

test "drawing goes on when nothing can be saved" {
  tab = open_blank_board()
  tab.set_storage_full(true)
  draw_u(tab)
  expect findings(tab) == ["1 feed", "1 vent", "1 piece"]
  expect tab.is_visible("Your changes couldn't be saved on this device.")
  for _ in 0..2 { tab.click("Undo") }
  expect sight(tab, 500, 600) == :wax and sight(tab, 610, 800) == :nothing
}
