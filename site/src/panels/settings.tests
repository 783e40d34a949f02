import test_tabs { BrowserTab, css, open_tab }
import ../kit/figures { Figure }
import ../reading { drawn_runs, open_with, placed_figures, stars_of }
import ../rules/finding
import ../rules/helpers { atlas_of, usual_recipe }
import ../rules/sky { Sky }

with test_tabs

fn stipple(tab: BrowserTab) -> Text? { tab.attribute(css(".north .stipple"), "d") }

test "a typed seed scatters its own sky, and typing the old one brings the old stars back" {
  tab = open_tab("/")
  first = drawn_runs(tab, ".north .stars.class-2")
  tab.type("Seed", "old pond")
  tab.press("enter")
  expect drawn_runs(tab, ".north .stars.class-2") != first and placed_figures(tab).size == 14
  tab.type("Seed", " first light ")
  tab.press("enter")
  expect drawn_runs(tab, ".north .stars.class-2") == first
}

test "a blank seed is turned down" {
  tab = open_tab("/")
  tab.type("Seed", each("  ", "\u{200b}"))
  tab.press("enter")
  expect tab.value("Seed") == "first light" and tab.is_disabled("Undo")
}

test "a new sky says which locks it would cost, and Undo brings them back" {
  tab = open_tab("/")
  duck = stars_of(tab, :duck)
  tab.click("Lock The Duck")
  tab.click("Scatter a new sky")
  expect tab.is_visible("A new seed would unlock The Duck.")
  tab.click("Go ahead")
  expect tab.value("Seed") != "first light" and tab.count(css(".toast")) == 0
  tab.click("Undo")
  expect tab.value("Seed") == "first light" and stars_of(tab, :duck) == duck
  expect tab.attribute("Lock The Duck", "aria-pressed") == "true"
  tab.press("ctrl+shift+z")
  expect stars_of(tab, :duck) != duck and tab.is_disabled("Redo")
}

test "the density sets how many stars the open sky has, and adding some moves no figure" {
  tab = open_tab("/")
  duck = stars_of(tab, :duck)
  tab.type("Density", "2000")
  drawn = ["north", "south"].sum(side => {
    [1, 2, 3, 4, 5].sum(class => drawn_runs(tab, ".{side} .stars.class-{class}").size)
  })

  expect drawn == 2000 and stars_of(tab, :duck) == duck
}

test "with no tilt, the band lies along the equator" {
  tab = open_tab("/")
  expect drawn_runs(tab, ".north .stipple").any(dot => dot[0].length() < 200.0)
  tab.type("Tilt of the milky band", "0")
  for path in [".north .stipple", ".south .stipple", ".north .stars.class-6"] {
    expect drawn_runs(tab, path).all(dot => dot[0].length() > 300.0)
  }
}

test "the band follows a slider that's held, and the sky changes once, when it's let go" {
  tab = open_tab("/")
  before = stipple(tab)
  tab.point_at("Where the band rises", 100.0, 8.0)
  tab.pointer_down()
  tab.point_at("Where the band rises", 200.0, 8.0)
  held = stipple(tab)
  expect held != before and tab.is_disabled("Undo")
  tab.pointer_up()
  expect stipple(tab) == held
  tab.click("Undo")
  expect stipple(tab) == before and tab.value("Where the band rises") == "40"
  expect tab.is_disabled("Undo")
}

test "a strict limit unlocks what bends too far, and says that figures are missing" {
  tab = open_tab("/")
  tab.click("Lock The Duck")
  tab.type("Distortion limit", "4")
  expect tab.is_visible("A limit of 4% would unlock The Duck.")
  tab.click("Go ahead")
  expect tab.count(css(".tile .locked")) == 0
  missing = 14 - placed_figures(tab).size
  expect tab.count(css(".tile .unplaced")) == missing
  expect tab.has_text(css(".advice"), "No place was found for {missing} figures.")
  tab.press("ctrl+z")
  expect tab.value("Distortion limit") == "18" and placed_figures(tab).size == 14
}

test "the figures that a strict limit left out are searched for when it's eased" {
  tab = open_tab("/")
  figures = placed_figures(tab)
  tab.type("Distortion limit", "4")
  expect placed_figures(tab).size < 10 and tab.is_visible("14 of 20 chosen")
  tab.reload()
  tab.type("Distortion limit", "18")
  expect placed_figures(tab) == figures and tab.is_visible("14 of 20 chosen")
}

test "each setting changes only itself, and all of them are kept" {
  set_time_limit(2m)
  tab = open_with(atlas_of([:duck]))
  labels = ["Seed", "Density", "Tilt of the milky band", "Where the band rises", "Distortion limit"]
  var expected = labels.map(label => tab.value(label))

  // Each is changed twice, so that every other is away from its first value at the time.
  for values in [["old pond", "900", "10", "200", "25"], ["new pond", "1100", "80", "315", "21"]] {
    for i, label in labels {
      tab.type(label, values[i])
      if label == "Seed" { tab.press("enter") }
      expected[i] = values[i]
      expect labels.map(it => tab.value(it)) == expected
    }
  }

  tab.reload()
  expect labels.map(label => tab.value(label)) == expected
}

test "a thinner sky names every lock that it cost, and no lock that it didn't" {
  // The Duck is found among the first 700 stars, and the other two once there are more.
  var atlas = atlas_of([:duck], recipe: Recipe { ..usual_recipe, density: 700 })
  atlas = finding.carried_to(atlas, Sky(usual_recipe), 18, 0)
  for figure in [Figure.egg, :ladle] { finding.choose(edit atlas, figure, 0) }
  for figure in [Figure.duck, :egg, :ladle] { atlas.lock(figure) }
  expect atlas.fits.map(fit => fit.stars.all(star => star.id < 700)) == [true, false, false]

  tab = open_with(atlas)
  duck = stars_of(tab, :duck)
  expect tab.count(css(".tile .locked")) == 3
  tab.type("Density", "700")
  expect tab.is_visible("A density of 700 would unlock The Egg and The Ladle.")
  tab.click("Go ahead")
  expect stars_of(tab, :duck) == duck
  expect tab.texts(css(".tile:has(.locked)")) == ["Duck"]
}
