import test_tabs { BrowserTab, css, open_tab }
import ../reading { drawn_runs, placed_figures, stars_of }

with test_tabs

fn stipple(tab: BrowserTab) -> Text? { tab.attribute(css(".north .stipple"), "d") }

test "a typed seed scatters its own sky, and typing the old one brings the old stars back" {
  tab = open_tab("/")
  first = drawn_runs(tab, ".north .stars.class-2")
  tab.type("Seed", "old pond")
  tab.press("enter")
  expect drawn_runs(tab, ".north .stars.class-2") != first and placed_figures(tab).size == 14
  tab.type("Seed", " first light ")
  tab.press("enter")
  expect drawn_runs(tab, ".north .stars.class-2") == first
}

test "a blank seed is turned down" {
  tab = open_tab("/")
  tab.type("Seed", "  ")
  tab.press("enter")
  expect tab.value("Seed") == "first light" and tab.is_disabled("Undo")
}

test "a new sky says which locks it cost, and Undo brings them back" {
  tab = open_tab("/")
  duck = stars_of(tab, :duck)
  tab.click("Lock The Duck")
  tab.click("Scatter a new sky")
  expect tab.value("Seed") != "first light"
  expect tab.is_visible(
    "Unlocked The Duck, which stood on stars that have gone. Undo brings everything back."
  )
  tab.click("Undo")
  expect tab.value("Seed") == "first light" and stars_of(tab, :duck) == duck
  expect tab.attribute("Lock The Duck", "aria-pressed") == "true"
  tab.press("ctrl+shift+z")
  expect stars_of(tab, :duck) != duck and tab.is_disabled("Redo")
}

test "the density sets how many stars the open sky has, and adding some moves no figure" {
  tab = open_tab("/")
  duck = stars_of(tab, :duck)
  tab.type("Density", "2000")
  drawn = ["north", "south"].sum(side => {
    [1, 2, 3, 4, 5].sum(class => drawn_runs(tab, ".{side} .stars.class-{class}").size)
  })

  expect drawn == 2000 and stars_of(tab, :duck) == duck
}

test "with no tilt, the band lies along the equator" {
  tab = open_tab("/")
  expect drawn_runs(tab, ".north .stipple").any(dot => dot[0].length() < 200.0)
  tab.type("Tilt of the milky band", "0")
  for path in [".north .stipple", ".south .stipple", ".north .stars.class-6"] {
    expect drawn_runs(tab, path).all(dot => dot[0].length() > 300.0)
  }
}

test "the band follows a slider that's held, and the sky changes once, when it's let go" {
  tab = open_tab("/")
  before = stipple(tab)
  tab.point_at("Where the band rises", 100.0, 8.0)
  tab.pointer_down()
  tab.point_at("Where the band rises", 200.0, 8.0)
  held = stipple(tab)
  expect held != before and tab.is_disabled("Undo")
  tab.pointer_up()
  expect stipple(tab) == held
  tab.click("Undo")
  expect stipple(tab) == before and tab.value("Where the band rises") == "40"
  expect tab.is_disabled("Undo")
}

test "a strict limit unlocks what bends too far, and says that figures are missing" {
  tab = open_tab("/")
  tab.click("Lock The Duck")
  tab.type("Distortion limit", "4")
  expect tab.is_visible(
    "Unlocked The Duck, which bent past the new limit. Undo brings everything back."
  )
  missing = 14 - placed_figures(tab).size
  expect tab.count(css(".tile .unplaced")) == missing
  expect tab.has_text(css(".advice"), "No place was found for {missing} figures.")
  tab.press("ctrl+z")
  expect tab.value("Distortion limit") == "18" and placed_figures(tab).size == 14
}

test "the figures that a strict limit left out are searched for when it's eased" {
  tab = open_tab("/")
  figures = placed_figures(tab)
  tab.type("Distortion limit", "4")
  expect placed_figures(tab).size < 10 and tab.is_visible("14 of 20 chosen")
  tab.reload()
  tab.type("Distortion limit", "18")
  expect placed_figures(tab) == figures and tab.is_visible("14 of 20 chosen")
}
