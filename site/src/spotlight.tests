import json
import test_tabs { BrowserTab, css, open_tab, wait }
import ./chart/pointing { click_easel, middle, on_easel }
import ./reading { drawn_runs, nearly_encloses, open_with }
import ./rules/helpers { atlas_of }
import ./rules/opening { opening_atlas }
import ./rules/plane { distance, point, polar }
import ./rules/tale { Tale }

with test_tabs

// Clicks in the middle of a figure's drawing.
fn click_drawing(tab: BrowserTab, figure: Str) {
  box = tab.bounding_box(css(".plate .figure[data-figure={figure}]"))
  click_easel(tab, on_easel(tab, middle(box)))
}

test "a click on a drawing opens its card, which follows it through a search and closes on Escape" {
  tab = open_tab("/")
  click_drawing(tab, "tortoise")
  expect tab.value(css(".inspector input")) == "The Tortoise"
  tab.click("Search again")
  expect tab.attribute(css(".spotlit"), "data-figure") == "tortoise"
  tab.press("escape")
  expect tab.count(css(".inspector")) == 0 and tab.count(css(".spotlit")) == 0
}

test "dragging a zoomed chart picks nothing" {
  tab = open_tab("/")
  tab.click("Zoom in")
  wait(1s)
  tab.point_at(css(".easel"), 200.0, 300.0)
  tab.pointer_down()
  tab.point_at(css(".easel"), 260.0, 320.0)
  tab.pointer_up()
  expect tab.count(css(".inspector")) == 0
}

test "the card goes if its figure is put away" {
  tab = open_tab("/")
  tab.click("Show The Egg on the chart")
  expect tab.is_visible(css(".inspector"))
  tab.click("Egg")
  expect not tab.is_visible(css(".inspector"))
}

test "in a picked territory the faint stars have their numbers beside them, in order of brightness" {
  tab = open_tab("/")
  tab.click("Show The Ladle on the chart")
  atlas = opening_atlas()
  home = atlas.fit_of(:ladle)?.hemisphere() else panic("there's a ladle")
  border = drawn_runs(tab, ".territory[data-figure=ladle] .wash")
  stars = atlas.sky.stars.filter(
    star => star.hemisphere() == home and nearly_encloses(border, star.point())
  )
  faint = tab.texts(css(".numbers.faint text"))
  expect faint.last() == "{stars.size}"
  for i, star in stars.sorted_by(star => star.magnitude) {
    if not faint.has("{i + 1}") { continue }
    number = css(".numbers.faint text", text: "{i + 1}")
    [x, y] = ["x", "y"].map(axis => tab.attribute(number, axis)?.to_float() else 0.0)
      else panic("there are two")
    expect distance(point(x, y), star.point()) < 4.0
  }
}

test "a star that's chosen in the index is ringed on the chart, at the place that its row gives" {
  tab = open_tab("/")
  tab.click("Zoom in")
  tab.click("Star index")
  tab.click("3 Anatis")
  wait(1s)
  expect tab.texts(css(".pointer")) == ["3 Anatis"] and tab.is_disabled("Zoom out")
  row = tab.texts(css(".star-index tbody tr:nth-child(3) td"))
  [longitude, latitude] =
    row[3..5].map(cell => cell.cut_text("°").0.to_float() else 0.0) else panic("there are two")
  at = polar(
    450.0 - 5.0 * latitude,
    if row[4].ends_with("N") { longitude } else { 180.0 - longitude },
  )
  expect tab.attribute(css(".pointer"), "transform")
    == "translate({at.x.round_to(1)} {at.y.round_to(1)})"
}

test "a new seed takes the ring away with its star" {
  tab = open_tab("/")
  for button in ["Star index", "3 Anatis", "Scatter a new sky"] { tab.click(button) }
  expect tab.texts(css(".pointer")) == []
}

test "whatever is changed, the ring stays on its star for as long as that's in the sky" {
  set_time_limit(2m)
  tab = open_with(atlas_of([:duck]))
  for button in ["Star index", "1 Anatis"] { tab.click(button) }
  place = tab.attribute(css(".pointer"), "transform")
  for (label, value) in [
    ("Density", "2000"),
    ("Tilt of the milky band", "5"),
    ("Seed", "old pond"),
  ] {
    tab.type(label, value)
    tab.press("enter")
    expect tab.count(css(".pointer")) == if label == "Seed" { 0 } else { 1 }
    expect label == "Seed" or tab.attribute(css(".pointer"), "transform") == place
  }

  for button in ["Undo", "Search again", "Duck"] {
    tab.click(button)
    expect tab.attribute(css(".pointer"), "transform") == place
  }
}

test "showing a figure from far down the page brings the whole chart and its card into view" {
  tab = open_tab("/")
  tab.resize(1280, 720)
  tab.click("Show The Fox on the chart")
  wait(1s)
  masthead = tab.bounding_box(css(".masthead"))
  expect tab.bounding_box(css(".inspector")).y >= masthead.y + masthead.height
}

test "on a phone that's held sideways, a card with a long legend can still be closed" {
  set_time_limit(2m)
  tab = open_with_legend("Once upon a time there was a duck. ".repeat(11))
  tab.resize(667, 375)
  tab.click("Show The Duck on the chart")
  wait(1s)
  expect tab.bounding_box("Close").y >= 0.0
  tab.click("Close")
  expect tab.count(css(".inspector")) == 0
}

test "a card's buttons can be reached on any screen, however long its legend is" {
  set_time_limit(2m)
  tab = open_with_legend(each("", "Quack.\n".repeat(57), "Q\n".repeat(1000)))
  for (width, height) in [(320, 480), (667, 375), (900, 400), (1280, 720)] {
    tab.resize(width, height)
    tab.click("Show The Duck on the chart")
    wait(1s)
    close = tab.bounding_box("Close")
    expect 0.0 <= close.y <= F64(height) - close.height
    legend = tab.bounding_box(css(".inspector textarea"))
    expect legend.y + legend.height <= tab.bounding_box(css(".inspector .lock")).y
    tab.click(css(".inspector .lock"))
    tab.click("Close")
    expect tab.count(css(".inspector")) == 0
  }
}

test "on a phone, the longest legend's card fits the screen, with some of the chart above it" {
  set_time_limit(2m)
  legend = "Once a duck dived. \n".repeat(100)
  tab = open_with_legend(legend)
  tab.resize(360, 740)
  tab.click("Show The Duck on the chart")
  wait(1s)
  field = css(".inspector textarea")
  expect tab.value(field) == legend and not tab.overflows_horizontally(field)
  (card, toolbar) = (tab.bounding_box(css(".inspector")), tab.bounding_box(css(".toolbar")))
  expect card.y > 200.0 and tab.bounding_box(css(".inspector .lock")).y < toolbar.y
}

fn open_with_legend(legend: Str) -> BrowserTab {
  tab = open_with(atlas_of([:duck]))
  tab.store(:local, "tale", json.encode(Tale {
    legends: Map.of([Figure.duck], it => (it, Text(legend))),
  }))

  tab
}
