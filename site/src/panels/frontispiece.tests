import test_tabs { css, open_tab }

with test_tabs

test "the title goes in the cartouche, and is kept with the coloring" {
  tab = open_tab("/")
  tab.type("Title", "Duck Soup")
  tab.click("Midnight")
  tab.reload()
  expect tab.texts(css(".cartouche .title")) == ["Duck Soup"] and tab.count(css(".midnight")) == 1
  tab.type("Title", " ")
  expect tab.texts(css(".cartouche .title")) == ["An Atlas of", "New Heavens"]
}

test "the longest title fits its tablet" {
  set_time_limit(2m)
  tab = open_tab("/")
  tab.type("Title", each("How Grandmother Duck Made the Whole Wide Sky", "WOMBWOMBWOMBWOMBWOMB"))
  tablet = tab.bounding_box(css(".cartouche .tablet"))
  expect tab.bounding_boxes(css(".cartouche .title")).all(line => line.width < tablet.width)
}
