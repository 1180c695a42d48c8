// What the clippers advise when the casting is in several pieces.
import test_tabs { BrowserTab, css }
import ./visitor { cast_mudfish, cast_two_dots, findings, has_cup, touch }

with test_tabs

fn advice(tab: BrowserTab) -> Text { tab.texts(css(".pieces span")).join("") }

test "when the cup alone held the pieces, the advice is to put it back" {
  set_time_limit(120s)
  tab = cast_two_dots()
  touch(tab, 500, 100)
  expect advice(tab) == "To keep them together, put the cup back, or join them in wax."
  touch(tab, 500, 74)
  expect findings(tab)[2] == "1 piece" and advice(tab) == "Your ornament holds together."
}

test "the advice names the feeds and the cup for as long as each is missing" {
  set_time_limit(120s)
  both = "To keep them together, put their feeds and the cup back, or join them in wax."
  tab = cast_two_dots()
  tab.click("Clip all")
  expect findings(tab) == ["0 feeds", "0 vents", "2 pieces"] and advice(tab) == both
  touch(tab, 371, 331)
  expect findings(tab) == ["1 feed", "0 vents", "2 pieces"] and advice(tab) == both
  touch(tab, 500, 74)
  expect has_cup(tab)
  expect advice(tab) == "To keep them together, put their feeds back, or join them in wax."
  touch(tab, 628, 331)
  expect findings(tab) == ["2 feeds", "0 vents", "1 piece"]
}

test "the advice doesn't name a cup that's off but isn't needed" {
  set_time_limit(120s)
  tab = cast_mudfish()
  tab.click("Clip all")
  expect findings(tab)[2] == "5 pieces"
  expect advice(tab) == "To keep them together, put their feeds back, or join them in wax."
}
