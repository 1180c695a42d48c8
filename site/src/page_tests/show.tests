// The casting on show: its picture, its title and Draw another.
import test_tabs { open_tab }
import ./visitor {
  canvas, cast_mudfish, casting_of_u_and_dot, click_each, color, expect_title, findings, give_title,
  is_bronze, is_chosen, let_scraps_fall, save_picture, touch,
}

with test_tabs

test "the casting goes on show with its title, and can be saved as a picture" {
  tab = casting_of_u_and_dot()
  tab.click("Clip all")
  tab.click("Put it on show")
  expect tab.name_of(canvas) == "Untitled ornament. Bronze, lost-wax cast, in 2 pieces."
  tab.type("Give it a title", " Horseshoe ")
  expect tab.name_of(canvas) == "Horseshoe. Bronze, lost-wax cast, in 2 pieces."
  save_picture(tab)
  expect tab.downloads().size == 1
  expect tab.downloads()[0].body[1..4] == "PNG".bytes
}

test "a title of spaces is no title, a long one is cut short, and the picture is the whole canvas" {
  set_time_limit(120s)
  tab = cast_mudfish()
  tab.click("Put it on show")
  tab.type("Give it a title", "   ")
  expect tab.name_of(canvas) == "Untitled ornament. Bronze, lost-wax cast, in 1 piece."
  letters = "abcdefghij".repeat(6)
  tab.type("Give it a title", letters)
  expect tab.name_of(canvas) == "{letters.first_bytes(48)}. Bronze, lost-wax cast, in 1 piece."
  save_picture(tab)
  picture = tab.downloads()[0]

  // A PNG gives its width and height at these places.
  expect picture.name == "my-bronze.png"
  expect picture.body.be32(16) == 1000 and picture.body.be32(20) == 1120
}

// On show, the U is centered and enlarged, which puts the dot's feed at x = 354.
test "a feed that's left on is shown, until it's clipped" {
  tab = casting_of_u_and_dot()
  touch(tab, 500, 300)
  let_scraps_fall()
  touch(tab, 706, 300)
  let_scraps_fall()
  tab.click("Put it on show")
  expect is_bronze(tab, 354, 300) and is_bronze(tab, 354, 750)
  click_each(tab, ["Back to the clippers", "Clip all", "Put it on show"])
  expect is_bronze(tab, 354, 300) and not is_bronze(tab, 354, 750)
}

test "the title is drawn in the picture" {
  tab = casting_of_u_and_dot()
  tab.click("Put it on show")
  expect color(tab, 200, 985).r < 80
  tab.type("Give it a title", "█".repeat(40))
  expect color(tab, 200, 985).r > 150
}

test "a casting keeps its title while it's clipped and put back" {
  tab = casting_of_u_and_dot()
  give_title(tab, "Horseshoe")
  for button in ["Clip all", "Put back"] {
    tab.click(button)
    expect_title(tab, "Horseshoe")
  }
}

test "the next ornament starts with a blank board and no title" {
  tab = casting_of_u_and_dot()
  tab.click("Put it on show")
  tab.type("Give it a title", "Horseshoe")
  tab.click("Draw another")
  expect findings(tab) == ["0 feeds", "0 vents", "0 pieces"]
  touch(tab, 500, 700)
  click_each(tab, ["Cast it", "Skip", "Put it on show"])
  expect tab.name_of(canvas) == "Untitled ornament. Bronze, lost-wax cast, in 1 piece."
}

test "Draw another chooses Line and keeps the other choices, and Undo brings the design back" {
  set_time_limit(120s)
  tab = open_tab("/")
  click_each(tab, ["Beaded", "Six", "Lift", "Cast it", "Skip", "Put it on show", "Draw another"])
  expect findings(tab) == ["0 feeds", "0 vents", "0 pieces"]
  expect ["Line", "Beaded", "Six"].all(choice => is_chosen(tab, choice))
  tab.click("Undo")
  expect findings(tab) == ["5 feeds", "13 vents", "5 pieces"]
}

test "Draw another leaves a design that another tab has made since the casting" {
  tab = casting_of_u_and_dot()
  tab.click("Put it on show")
  other = open_tab("/")
  other.click("Rosette")
  tab.click("Draw another")
  expect findings(other) == ["1 feed", "10 vents", "1 piece"] and findings(tab) == findings(other)
}
