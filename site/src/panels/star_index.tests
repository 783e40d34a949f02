import test_tabs { BrowserTab, css, open_tab, wait }
import ../reading { drawn_runs, nearly_encloses, open_with, stars_of }
import ../rules/helpers { atlas_of }
import ../rules/opening { opening_atlas }
import ../rules/plane { Point, distance, polar }

with test_tabs

fn cells(tab: BrowserTab, column: Int) -> List<Text> {
  tab.texts(css(".star-index tbody td:nth-child({column})"))
}

fn open_index() -> BrowserTab {
  tab = open_tab("/")
  tab.click("Star index")
  tab
}

fn search(tab: BrowserTab, words: Str) {
  tab.type(css("input[type=search]"), words)
  wait(1s)
}

// Where a row's longitude and latitude are on the chart.
fn place_of(longitude: Str, latitude: Str) -> Point {
  angle = degrees(longitude)
  polar(
    450.0 - 5.0 * degrees(latitude),
    if latitude.ends_with("N") { angle } else { 180.0 - angle },
  )
}

fn degrees(text: Str) -> F64 { text.cut_text("°").0.to_float() else panic("it's an angle") }

test "the index begins with the stars inside the Duck's border, from the brightest down" {
  tab = open_index()
  border = drawn_runs(tab, ".territory[data-figure=duck] .wash")
  atlas = opening_atlas()
  home = atlas.fit_of(:duck)?.hemisphere()
  inside = atlas.sky.stars.filter(
    star => star.hemisphere() == home and nearly_encloses(border, star.point())
  )
  expected = inside.sorted_by(star => star.magnitude)[..25]

  expect cells(tab, 1) == List.filled_by(25, i => "{i + 1} Anatis")
  expect cells(tab, 2).all(name => name == "The Duck")
  expect cells(tab, 3) == expected.map(star => (F64(star.magnitude) / 100.0).to_fixed(2))
  (longitudes, latitudes) = (cells(tab, 4), cells(tab, 5))
  for i, star in expected {
    expect distance(place_of(longitudes[i], latitudes[i]), star.point()) < 0.01
  }

  expect tab.has_text(css(".leaves"), "of {atlas.sky.stars.size.with_commas()}")

  tab.click("The tale")
  expect tab.texts(css(".constellation[data-figure=duck] .whereabouts"))
    == ["Anas · Northern · {inside.size} stars"]
}

test "the star at a key point is described by its part, and is the one that's ringed" {
  tab = open_index()
  search(tab, "ladle hook")
  expect cells(tab, 6) == ["the hook"]
  expect distance(place_of(cells(tab, 4)[0], cells(tab, 5)[0]), stars_of(tab, :ladle)[0]) < 0.1
}

test "the index follows a figure's new name, and can be searched by a star's" {
  tab = open_tab("/")
  tab.type("Name for The Egg", "Humpty")
  tab.click("Star index")
  search(tab, "ovi")
  expect cells(tab, 1)[0] == "1 Ovi" and cells(tab, 2).all(name => name == "Humpty")
}

test "sorted by magnitude, the index begins with the brightest star in the sky" {
  tab = open_index()
  tab.click(css("th button", text: "Magnitude"))
  brightest = opening_atlas().sky.stars.map(star => star.magnitude).min() else 0
  expect cells(tab, 3)[0] == (F64(brightest) / 100.0).to_fixed(2)
  expect cells(tab, 1)[0].starts_with("1 ")
}

test "the stars of an uncharted hemisphere are in the index, under names of their own" {
  atlas = atlas_of([])
  tab = open_with(atlas)
  tab.click("Star index")
  expect tab.has_text(css(".leaves"), "of {atlas.sky.stars.size.with_commas()}")
  for (genitive, name, side) in [("Boreae", "North", "N"), ("Austri", "South", "S")] {
    search(tab, genitive)
    expect cells(tab, 1) == List.filled_by(25, i => "{i + 1} {genitive}")
    expect cells(tab, 2).all(cell => cell == "The Uncharted {name}")
    expect cells(tab, 5).all(cell => cell.ends_with(side))
  }
}
