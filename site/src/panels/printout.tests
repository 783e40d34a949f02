import test_tabs { css, open_tab, wait }
import ../reading { drawn_runs, nearly_encloses, open_with, placed_figures }
import ../rules/helpers { atlas_of }
import ../rules/opening { opening_atlas }
import ../rules/star { Star }

with test_tabs

// A star as the index should print it, after its number.
fn printed(star: Star) -> Text {
  side = if star.latitude < 0 { "S" } else { "N" }
  magnitude = (F64(star.magnitude) / 100.0).to_fixed(2)
  longitude = (F64(star.longitude) / 10.0).to_fixed(1)
  "{magnitude} {longitude}° {(F64(star.latitude.abs()) / 10.0).to_fixed(1)}° {side}"
}

test "the printed index has every star once, numbered from the brightest in each territory" {
  tab = open_tab("/")
  tab.set_printing(true)
  var all = List<Text>()
  for figure in placed_figures(tab) {
    rows = tab.texts(css(".chapter[data-figure={figure.slug()}] ol li")).map(row => row.cut(' '))
    expect rows.map(row => row.0.to_int()) == List.filled_by(rows.size, i => some(i + 1))
    stars = rows.map(row => Text(row.1 else ""))
    magnitudes = stars.map(star => Text(star.cut(' ').0))
    expect magnitudes == magnitudes.sorted()
    all.append(stars)
  }

  expect all.sorted() == opening_atlas().sky.stars.map(printed).sorted()
}

// A chapter's rows, for these stars of the sky.
fn rows_for(stars: [Star]) -> List<Text> {
  ranked = stars.sorted_by(star => (star.magnitude, star.id))
  List.filled_by(ranked.size, i => "{i + 1} {printed(ranked[i])}")
}

test "with the Duck alone, the printed index still has every star of both hemispheres" {
  atlas = atlas_of([:duck])
  tab = open_with(atlas)
  tab.set_printing(true)
  is_north = atlas.fits[0].stars[0].latitude >= 0
  home = atlas.sky.stars.filter(star => (star.latitude >= 0) == is_north)
  away = atlas.sky.stars.filter(star => (star.latitude >= 0) != is_north)
  expect tab.texts(css(".chapter h3"))
    == ["The Duck", if is_north { "The Uncharted South" } else { "The Uncharted North" }]
  expect tab.texts(css(".chapter[data-figure=duck] ol li")) == rows_for(home)
  expect tab.texts(css(".chapter:not([data-figure]) ol li")) == rows_for(away)
}

test "with no figures, the printed index has the north and then the south" {
  atlas = atlas_of([])
  tab = open_with(atlas)
  tab.set_printing(true)
  (north, south) = (
    atlas.sky.stars.filter(star => star.latitude >= 0),
    atlas.sky.stars.filter(star => star.latitude < 0),
  )
  expect tab.texts(css(".chapter h3")) == ["The Uncharted North", "The Uncharted South"]
  expect tab.texts(css(".chapter ol li")) == rows_for(north) + rows_for(south)
}

test "each printed chapter has the stars inside its figure's border, under that figure's name" {
  set_time_limit(2m)
  tab = open_tab("/")
  tab.set_printing(true)
  stars = opening_atlas().sky.stars
  expect tab.texts(css(".chapter h3")) == placed_figures(tab).map(figure => Text(figure.title))
  for figure in placed_figures(tab) {
    border = drawn_runs(tab, ".territory[data-figure={figure.slug()}] .wash")
    is_north = tab.count(css(".north .territory[data-figure={figure.slug()}]")) == 1
    rows = tab.texts(css(".chapter[data-figure={figure.slug()}] ol li"))
    listed = Set.of(rows.map(row => Text(row.cut(' ').1 else "")))
    inside = stars.filter(star => listed.has(printed(star)))
    expect rows == rows_for(inside) and not inside.is_empty()
    expect inside.all(
      star => (star.latitude >= 0) == is_north and nearly_encloses(border, star.point())
    )
  }
}

test "the faint stars can be left out, and a chapter has the storyteller's own words" {
  set_time_limit(2m)
  tab = open_tab("/")
  tab.type("Name for The Duck", "Old Mother")
  tab.type("Legend of The Duck", "She sneezed.")
  tab.click("Print the faint stars in the index")
  tab.set_printing(true)
  atlas = opening_atlas()
  expect tab.count(css(".chapter ol li")) == atlas.sky.stars.count(star => star.magnitude < 450)
  expect tab.has_text(css(".reading-note"), "Every star down to the fourth magnitude in")
  expect tab.texts(css(".chapter[data-figure=duck] :is(h3, .legend)"))
    == ["Old Mother", "She sneezed."]

  duck = atlas.fit_of(:duck) else panic("there's a duck")
  in_red =
    tab.texts(css(".chapter[data-figure=duck] .key-star")).map(row => Text(row.cut(' ').1 else ""))
  expect in_red.sorted() == duck.stars.map(printed).sorted()
}

test "a legend of six lines stands beside its stars, and a longer one follows them across the sheet" {
  set_time_limit(2m)
  tab = open_with(atlas_of([:duck]))
  for (legend, is_beside) in [
    ("Quack ".repeat(44) + "quack.", true),
    ("Quack ".repeat(44) + "quacks.", false),
    (List.filled(6, "Quack.").join("\n"), true),
    (List.filled(7, "Quack.").join("\n"), false),
  ] {
    tab.type("Legend of The Duck", legend)
    tab.set_printing(true)
    words = tab.bounding_box(css(".chapter[data-figure=duck] .legend"))
    stars = tab.bounding_box(css(".chapter[data-figure=duck] ol"))
    if is_beside {
      expect words.x + words.width <= stars.x and words.y < stars.y + stars.height
    } else {
      expect words.y >= stars.y + stars.height and words.width > stars.width
    }

    tab.set_printing(false)
  }
}

test "a printout has the whole plate and none of the controls, even from a zoomed chart" {
  set_time_limit(2m)
  tab = open_tab("/")
  tab.click("Show The Egg on the chart")
  tab.click("Zoom in")
  wait(1s)
  controls = ["Search again", "Lock The Duck", "Seed", "Zoom in", "Close"]
  expect controls.all(control => tab.is_visible(control))
    and not tab.is_visible("Index of the Stars")
  tab.set_printing(true)
  expect not controls.any(control => tab.is_visible(control))
    and tab.is_visible("Index of the Stars")
  (paper, easel) = (tab.bounding_box(css(".when-wide .ground")), tab.bounding_box(css(".easel")))
  expect paper.x.is_near(easel.x, 1.0) and paper.width.is_near(easel.width, 1.0)
  expect paper.y.is_near(easel.y, 1.0) and paper.height.is_near(easel.height, 1.0)
}

// In print, the window stands for the part of a sheet that's inside its margins.
test "the plate is as large as fits on one sheet, whatever the paper's shape" {
  set_time_limit(2m)
  tab = open_with(atlas_of([]))
  tab.set_printing(true)
  for width in [500, 1000, 1500] {
    for height in [400, 700, 1000] {
      tab.resize(width, height)
      plate = tab.bounding_box(css(".plate"))
      (right, foot) = (plate.x + plate.width, plate.y + plate.height)
      expect right <= F64(width) and foot <= F64(height)
      expect plate.width > 0.95 * F64(width) or foot > 0.95 * F64(height)
    }
  }
}

test "a chapter's preface agrees with its card, and the colophon gives the settings" {
  tab = open_tab("/")
  tab.type("Distortion limit", "21")
  facts = tab.texts(css(".constellation[data-figure=egg] .facts p"))
  tab.set_printing(true)
  expect tab.texts(css(".chapter[data-figure=egg] .whereabouts"))
    == ["{facts[0]} · bent {facts[1].words().list()[1]}"]
  expect tab.texts(css(".colophon")) == [
    "Scattered from the seed “first light” at a density of 1,400. The milky band is tilted 62° and "
      + "rises at 40°. No figure is bent by more than 21%, and no star was moved.",
  ]

  egg = opening_atlas().fit_of(:egg) else panic("there's an egg")
  rows = tab.texts(css(".chapter[data-figure=egg] ol li"))
  row = rows.filter(text => text.ends_with(printed(egg.stars[4])))[0]
  expect tab.texts(css(".chapter[data-figure=egg] ul li"))
    .has("{row.cut(' ').0} Ovi the first crack")
}

test "leaving out the faint stars leaves every bright one, its number and the count of them all" {
  atlas = atlas_of([:duck])
  tab = open_with(atlas)
  tab.click("Print the faint stars in the index")
  tab.set_printing(true)
  is_north = atlas.fits[0].stars[0].latitude >= 0
  home = atlas.sky.stars.filter(star => (star.latitude >= 0) == is_north)
  away = atlas.sky.stars.filter(star => (star.latitude >= 0) != is_north)
  expect tab.texts(css(".chapter ol li"))
    == [home, away].flat_map(stars => rows_for(stars.filter(star => star.magnitude < 450)))
  expect tab.has_text(css(".chapter .whereabouts"), "· {home.size.with_commas()} stars ·")
}

test "on A4, a long name prints on two lines at 5 pt or more, clear of its Latin and other names" {
  set_time_limit(2m)
  tab = open_tab("/")
  (borders, numbers) = (drawn_runs(tab, ".north .frontiers"), tab.texts(css(".numbers text")))
  tab.type("Name for The Duck", "Grandmother Who Dives Deep")
  expect drawn_runs(tab, ".north .frontiers") == borders
  expect tab.texts(css(".numbers text")) == numbers

  // This is the part of an A4 sheet that's inside its margins. A pixel is three quarters of a
  // point.
  tab.resize(1047, 718)
  tab.set_printing(true)
  name = ".label[data-figure=duck] .name"
  size = tab.attribute(css("{name}:first-of-type"), "font-size")?.to_float() else 0.0
  expect size * tab.bounding_box(css(".plate")).width / 2140.0 * 0.75 >= 5.0
  expect tab.texts(css(name)) == ["Grandmother", "Who Dives Deep"]
  expect tab.texts(css(".label[data-figure=owl] .name")) == ["The Owl"]
  lettering = tab.bounding_boxes(css(".label text"))
  for line in tab.bounding_boxes(css(name)) {
    expect lettering.count(other => other.overlaps(line)) == 1
  }
}
