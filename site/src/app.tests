import test_tabs { css, open_tab }
import ./kit/figures { Figure }
import ./reading { drawn_runs, open_with, placed_figures, stars_of }
import ./rules/helpers { atlas_of }

with test_tabs

test "the page opens with a sky full of figures" {
  tab = open_tab("/")
  expect placed_figures(tab).size == 14 and tab.count(css(".territory")) == 14
  expect tab.is_visible("14 of 20 chosen")
  expect tab.is_visible("Lock the finds you love, then search again for the rest.")
}

test "the README's example goes as it says" {
  set_time_limit(2m)
  tab = open_tab("/")
  (duck, egg) = (stars_of(tab, :duck), stars_of(tab, :egg))
  expect tab.value("Seed") == "first light"
  tab.click("Lock The Duck")
  expect tab.texts(css(".tally")) == ["14 figures among 1,947 stars, 1 locked"]
  tab.click("Search again")
  expect stars_of(tab, :duck) == duck and stars_of(tab, :egg) != egg
  tab.type("Title", "Duck Soup")
  tab.type("Legend of The Duck", "She sneezed, and there were stars.")
  tab.set_printing(true)
  expect tab.texts(css(".cartouche .title")) == ["Duck Soup"]
  expect tab.texts(css(".chapter:first-of-type :is(h3, .legend)"))
    == ["The Duck", "She sneezed, and there were stars."]
}

test "searching again moves the figures that aren't locked, and never a star" {
  tab = open_tab("/")
  (duck, egg) = (stars_of(tab, :duck), stars_of(tab, :egg))
  sky = drawn_runs(tab, ".north .stars.class-4")
  tab.click("Lock The Duck")
  tab.click("Search again")
  expect stars_of(tab, :duck) == duck and stars_of(tab, :egg) != egg
  expect drawn_runs(tab, ".north .stars.class-4") == sky
  expect tab.has_text(css(".tally"), "stars, 1 locked")

  tab.press_in("Lock The Duck", "enter")
  tab.click("Search again")
  expect stars_of(tab, :duck) != duck
}

test "in a thin sky, thirty presses of Search again never drop a figure" {
  set_time_limit(3m)
  tab = open_tab("/")
  tab.type("Density", "600")
  var missing = tab.texts(css(".tile:has(.unplaced)"))
  expect not missing.is_empty()
  for _ in 0..30 {
    tab.click(css(".toolbar button", text: "Search again"))
    still_missing = tab.texts(css(".tile:has(.unplaced)"))
    expect still_missing.all(name => missing.has(name))
    missing = still_missing
  }
}

test "a figure from the kit joins the others without moving them, and can be put away" {
  tab = open_tab("/")
  duck = stars_of(tab, :duck)
  tab.click("Harp")
  expect placed_figures(tab).has(:harp) and stars_of(tab, :duck) == duck
  expect tab.is_visible("15 of 20 chosen")
  tab.click("Harp")
  expect not placed_figures(tab).has(:harp) and tab.count(css(".territory")) == 14
}

test "putting the Egg away leaves the Duck locked" {
  tab = open_tab("/")
  duck = stars_of(tab, :duck)
  tab.click("Lock The Duck")
  tab.click("Egg")
  expect tab.attribute("Lock The Duck", "aria-pressed") == "true"
  tab.click("Search again")
  expect stars_of(tab, :duck) == duck and not placed_figures(tab).has(:egg)
}

test "a figure that has no place is marked and isn't printed, and searching again looks for it" {
  var atlas = atlas_of([:duck])
  atlas.lock(:duck)
  atlas.choose(:egg)
  tab = open_with(atlas)
  expect tab.texts(css(".tile:has(.unplaced)")) == ["Egg"]
  expect tab.has_text(css(".advice"), "No place was found for The Egg.")
  tab.set_printing(true)
  expect not tab.has_text(css(".printout"), "The Egg")
  tab.set_printing(false)
  tab.click("Search again")
  expect placed_figures(tab) == [:duck, :egg] and tab.count(css(".tile .unplaced")) == 0
  tab.set_printing(true)
  expect tab.has_text(css(".printout"), "The Egg")
}

test "the advice names up to three figures that have no place, and counts any more" {
  set_time_limit(2m)
  var atlas = atlas_of([:fox])
  for figure in [Figure.duck, :egg, :ladle] { atlas.choose(figure) }
  advice = "Search again, add stars or allow more distortion."
  expect open_with(atlas).texts(css(".advice"))
    == ["No place was found for The Duck, The Egg and The Ladle. {advice}"]
  atlas.choose(:owl)
  expect open_with(atlas).texts(css(".advice")) == ["No place was found for 4 figures. {advice}"]
}

test "with everything locked there's nothing to search for" {
  set_time_limit(2m)
  tab = open_tab("/")
  for figure in placed_figures(tab) { tab.click("Lock {figure.title}") }
  expect tab.is_disabled("Search again")
  expect tab.is_visible("Every figure is locked. Your atlas is ready to print.")
}

test "with nothing chosen, both hemispheres are uncharted" {
  set_time_limit(2m)
  tab = open_tab("/")
  for figure in placed_figures(tab) { tab.click(css(".tile[data-figure={figure.slug()}]")) }
  expect tab.texts(css(".uncharted")) == ["The Uncharted North", "The Uncharted South"]
  expect tab.is_visible("Choose a figure from the kit, and it will be looked for.")
  expect tab.texts(css(".tally")) == ["0 figures among 1,947 stars, 0 locked"]
  expect tab.is_visible("Your tale has no figures yet. Choose some from the kit.")
  expect tab.is_disabled("Search again")
}

test "on a phone the hemispheres are stacked, and nothing runs off the side" {
  tab = open_tab("/")
  tab.resize(360, 740)
  tab.click("Show The Egg on the chart")
  [north, south] = tab.bounding_boxes(css(".hemisphere .night")) else panic("there are two")
  expect south.y > north.y + north.height and north.width > 300.0
  for part in [".inspector", ".toolbar .primary"] {
    box = tab.bounding_box(css(part))
    expect box.x >= 0.0 and box.x + box.width <= 360.0 and box.y + box.height <= 740.0
  }

  expect not tab.overflows_horizontally(css("html"))
  tab.click("Close")
  tab.click("Star index")
  expect not tab.overflows_horizontally(css("html"))
}

test "random use never breaks the page" {
  set_time_limit(3m)
  open_tab("/").run_random_steps(40)
}
