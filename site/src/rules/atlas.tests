import ../kit/figures { kit_figures }
import ./helpers { rough_fit, usual_recipe }
import ./plane { point }
import ./star { Star }

fn duck() -> Fit { rough_fit(Sky(usual_recipe), :duck, point(-150.0, -150.0)) }

fn empty_atlas(limit: Limit) -> Atlas { Atlas(Sky(usual_recipe), limit, Set.of(kit_figures)) }

fn with_star(fit: Fit, index: Int, star: Star) -> Fit {
  var changed = fit
  changed.stars[index] = star
  changed
}

test "a fit is placed only if it passes the limit" {
  least = Limit.of(duck().distortion().ceil_div(10)) else panic("the duck is a fair fit")
  var strict = empty_atlas(least - 1), lenient = empty_atlas(least)
  expect not strict.place(duck()) and strict.fit_of(:duck) is none
  expect lenient.place(duck()) and lenient.fit_of(:duck) == duck()
}

test "a figure is placed only while it's chosen" {
  var atlas = empty_atlas(30)
  atlas.unchoose(:duck)
  expect not atlas.place(duck())
  atlas.choose(:duck)
  expect atlas.place(duck())
}

test "a star that has been nudged, however slightly, is refused" {
  var atlas = empty_atlas(30)
  star = duck().stars[2]
  expect not atlas.place(with_star(duck(), 2, Star { ..star, latitude: star.latitude - 1 }))
}

test "each key point needs a bright star of its own, in the same hemisphere" {
  sky = Sky(usual_recipe)
  expect stands_in(duck(), sky)
  faint = sky.stars.filter(star => not star.is_bright() and star.latitude > 0)[0]
  southern = sky.stars.filter(star => star.is_bright() and star.latitude < 0)[0]
  for star in [faint, southern, duck().stars[0]] {
    expect not stands_in(with_star(duck(), 3, star), sky)
  }

  expect not stands_in(Fit { ..duck(), stars: [] }, sky)
}

// Fits from all over the northern hemisphere, each of which would do in an empty sky.
fn fair_fits(sky: Sky, figure: Figure) -> List<Fit> {
  corners = List.filled_by(100, i => point(F64(i % 10), F64(i / 10)) * 40.0 - 350.0)
  fits = corners.map(corner => rough_fit(sky, figure, corner))
  fits.filter(fit => stands_in(fit, sky) and fit.distortion() <= 300)
}

test "a figure is placed once, and keeps its stars to itself" {
  (sky, first) = (Sky(usual_recipe), duck())
  (ducks, eggs) = (fair_fits(sky, :duck), fair_fits(sky, :egg))
  var atlas = empty_atlas(30)
  expect atlas.place(first)
  expect not atlas.place(ducks.filter(fit => not fit.stars.any(star => first.stars.has(star)))[0])
  expect not atlas.place(eggs.filter(fit => fit.stars.any(star => first.stars.has(star)))[0])
  expect atlas.place(eggs.filter(fit => not fit.stars.any(star => first.stars.has(star)))[0])
}
