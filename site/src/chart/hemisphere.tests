import test_tabs { css, open_tab }
import ../reading { drawn_runs, middle_of, placed_figures, stars_of }
import ../rules/catalog { catalog }
import ../rules/plane { distance, point }
import ../rules/opening { opening_atlas }

with test_tabs

test "every star is drawn once, where its longitude and latitude say, with its class's sign" {
  tab = open_tab("/")
  sky = opening_atlas().sky
  for (side, sign) in [("north", 1.0), ("south", -1.0)] {
    for (class, corners) in [(1, 16), (2, 12), (3, 10), (4, 8), (5, 1), (6, 1)] {
      signs = drawn_runs(tab, ".{side} .stars.class-{class}")
      stars = sky.stars.filter(star => star.class() == class and star.hemisphere().name == side)
      expect signs.size == stars.size and stars.size > 0
      for i, star in stars {
        radius = 450.0 - F64(star.latitude.abs()) / 2.0
        angle = (F64(star.longitude) / 10.0).to_radians()
        expect signs[i].size == corners
        expect distance(middle_of(signs[i]), point(sign * angle.cos(), angle.sin()) * radius) < 0.1
      }
    }
  }
}

test "each drawing is bent onto its stars, which are bright ones that the chart shows" {
  tab = open_tab("/")
  tab.click("Search again")
  signs = ["north", "south"].flat_map(side => {
    [1, 2, 3, 4].flat_map(class => drawn_runs(tab, ".{side} .stars.class-{class}"))
  })

  for figure in placed_figures(tab) {
    expect stars_of(tab, figure).all(at => signs.any(sign => distance(middle_of(sign), at) < 0.15))
  }

  // Four of the egg's key points are on its shell, which is its first stroke.
  shell = drawn_runs(tab, ".plate .figure[data-figure=egg] .body")[0]
  expect stars_of(tab, :egg)[..4].all(star => shell.any(at => distance(at, star) < 0.15))
}

test "a figure's lines join its ringed stars, and the brightest in each territory is numbered 1" {
  tab = open_tab("/")
  ladle = stars_of(tab, :ladle)
  expect drawn_runs(tab, ".plate .figure[data-figure=ladle] .links") == [ladle + [ladle[3]]]
  expect tab.texts(css(".numbers text")).count(number => number == "1") == 14
}

test "each star of the first three magnitudes, and each that bears a figure, has its number" {
  set_time_limit(2m)
  tab = open_tab("/")
  atlas = opening_atlas()
  side = each("north", "south")
  numbered = catalog(atlas).filter(entry => {
    bears_figure = atlas.fits.any(fit => fit.stars.has(entry.star))
    entry.star.hemisphere().name == side and (entry.star.magnitude < 350 or bears_figure)
  })

  expect tab.texts(css(".{side} .numbers text")) == numbered.map(entry => "{entry.number}")
  for i, entry in numbered {
    number = css(".{side} .numbers text:nth-of-type({i + 1})")
    [x, y] = ["x", "y"].map(axis => tab.attribute(number, axis)?.to_float() else 0.0)
      else panic("there are two")
    expect distance(point(x, y), entry.star.point()) < 11.2
  }
}

test "the band is drawn where its settings say" {
  tab = open_tab("/")

  // It rises at 40° and is tilted 62°, so it's 28° from the north pole at 130°, and from the south
  // pole at 310°. That's 140 units on the chart.
  for (side, top) in [("north", point(-90.0, 107.0)), ("south", point(-90.0, -107.0))] {
    dots = drawn_runs(tab, ".{side} .stipple").map(dot => dot[0])
    expect dots.count(at => distance(at, top) < 40.0) > 50
    expect dots.count(at => distance(at, -top) < 40.0) == 0
  }
}
