// The feeds and vents that the board plans.
import test_tabs { open_tab }
import ../art/bronze { bronze_scale }
import ../art/targets { targets_of }
import ../geometry { canvas_center }
import ../job { mold_for }
import ../wax/patterns { Pattern }
import ./visitor { click_each, color, draw_u, findings, open_blank_board, sight, stroke }

with test_tabs

test "a U gets a feed on its taller arm and a vent on the other" {
  tab = open_blank_board()
  draw_u(tab)
  expect findings(tab) == ["1 feed", "1 vent", "1 piece"]
  expect sight(tab, 500, 600) == :wax and sight(tab, 610, 600) == :nothing
  expect sight(tab, 500, 300) == :feed and sight(tab, 724, 300) == :vent
}

test "a vent goes away when a rising thread gives its air another way out" {
  tab = open_blank_board()
  draw_u(tab)
  stroke(tab, [(724, 500), (500, 420)])
  expect findings(tab) == ["1 feed", "0 vents", "1 piece"] and sight(tab, 724, 300) == :nothing
}

// Without its floor, the U's right arm needs a feed, which leans toward the cup, and no vent.
test "lifting a thread redraws the channels" {
  tab = open_blank_board()
  draw_u(tab)
  tab.click("Lift")
  expect sight(tab, 724, 200) == :vent and sight(tab, 682, 300) == :nothing
  stroke(tab, [(610, 700), (610, 900)])
  expect sight(tab, 724, 200) == :nothing and sight(tab, 682, 300) == :feed
}

test "each pattern gets its own channels" {
  tab = open_tab("/")
  tab.click("River leaves")
  expect findings(tab)[0] == "2 feeds"
}

test "every channel of the mudfish is painted on the board, and then in bronze" {
  mold = mold_for(Pattern.mudfish.design())
  middles = targets_of(mold).filter(target => target.extra != :cup).map(target => target.middle)
  expect middles.size == 18
  tab = open_tab("/")
  for number, middle in middles {
    expect sight(tab, middle.x, middle.y).name == mold.layout.channels[number].kind.name
  }

  click_each(tab, ["Cast it", "Skip"])
  for middle in middles {
    place = canvas_center.toward(middle, bronze_scale)
    seen = color(tab, place.x, place.y)
    expect seen.r > seen.b + 30
  }
}
