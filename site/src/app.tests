import test_tabs { css, open_tab }

test "the page opens with an example, which can be cleared away" with test_tabs {
  tab = open_tab("/")
  expect not tab.texts(css(".findings strong")).has("0 vents")
  tab.click("Blank")
  expect tab.texts(css(".findings strong")) == ["0 feeds", "0 vents"]
}

test "each pattern gets its own channels" with test_tabs {
  tab = open_tab("/")
  tab.click("River leaves")
  expect tab.texts(css(".findings strong"))[0] == "2 feeds"
}
