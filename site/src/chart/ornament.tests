import test_tabs { css, open_tab }
import ../reading { drawn_runs }

with test_tabs

test "the cartouche counts the figures and the stars that are drawn" {
  tab = open_tab("/")
  tab.click("Duck")
  stars = ["north", "south"].sum(side => {
    [1, 2, 3, 4, 5, 6].sum(class => drawn_runs(tab, ".{side} .stars.class-{class}").size)
  })

  expect tab.texts(css(".cartouche text"))
    == ["An Atlas of", "New Heavens", "13 figures and {stars.with_commas()} stars"]
  expect tab.texts(css(".tally")) == ["13 figures among {stars.with_commas()} stars, 0 locked"]
}
