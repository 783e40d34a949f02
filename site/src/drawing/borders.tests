import ../kit/drawing { Drawing }
import ../kit/figures { kit_figures }
import ../kit/samples { doodle, key_at, raven, staff, stroke_through }
import ../reading { encloses, nearly_encloses, runs_of }
import ../rules/atlas { Atlas }
import ../rules/catalog { catalog }
import ../rules/finding
import ../rules/footprint { Footprint }
import ../rules/helpers { atlas_of, bent_by_hand, full_atlas, usual_recipe, with_own }
import ../rules/opening { opening_atlas }
import ../rules/sky { Recipe }
import ../rules/star { Hemisphere }
import ../rules/star_choice
import ../rules/territory { landmarks_of }
import ./engraving { engrave_fit }

test "two figures share one straight border, halfway between them" {
  found = regions([
    Landmark { figure: :duck, at: point(-100.0, 0.0) },
    Landmark { figure: :egg, at: point(200.0, 0.0) },
  ])

  expect found.map(region => region.frontier) == ["M50 -470L50 470", ""]
}

test "every star is inside the border of the territory that the index gives it, and no other" {
  density = each(600, 1400, 2400)
  atlas = full_atlas(recipe: Recipe { ..usual_recipe, seed: "borders {each(0..4)}", density })
  expect_stars_at_home(atlas, each(Hemisphere.north, Hemisphere.south))
}

fn expect_stars_at_home(atlas: Atlas, hemisphere: Hemisphere) {
  drawn = regions(landmarks_of(atlas.fits, hemisphere)).map(it => (it.figure, runs_of(it.outline)))
  for entry in catalog(atlas).filter(entry => entry.star.hemisphere() == hemisphere) {
    at = entry.star.point()
    expect drawn.count(((_, outlines)) => encloses(outlines, at)) == 1
    expect drawn.any(
      ((figure, outlines)) => entry.territory == :figure(figure) and nearly_encloses(outlines, at)
    )
  }
}

test "every drawing lies within its own territory and its hemisphere, so none overlaps another" {
  atlas =
    full_atlas(recipe: Recipe { ..usual_recipe, seed: "borders {each(0..4)}" }, limit: each(18, 30))
  expect_drawings_at_home(atlas)
}

test "so does every drawing in many skies, whatever the density and however many share them" {
  set_time_limit(3m)
  (seed, density, count) = ("bow {each(0..25)}", each(600, 1400, 2400), each(8, 20))
  recipe = Recipe { ..usual_recipe, seed, density }
  expect_drawings_at_home(atlas_of(kit_figures.reversed()[..count], recipe: recipe, limit: 30))
}

test "so does one whose long side could bow over a border or the equator" {
  (seed, density, limit, count) =
    each(("s 1290", 600, 18, 8), ("s 5344", 1400, 30, 20), ("s 5532", 600, 30, 20))
  recipe = Recipe { ..usual_recipe, seed, density }
  expect_drawings_at_home(atlas_of(kit_figures.reversed()[..count], recipe: recipe, limit: limit))
}

// Its corners are its key points, so its landmarks all but fall on each other.
const square = Drawing {
  name: "The Square",
  latin: "Quadrum",
  strokes: [stroke_through([(0, 0), (100, 0), (100, 100), (0, 100)], tint: :moss)],
  keys: [key_at(0, 0), key_at(100, 0), key_at(100, 100), key_at(0, 100)],
}

test "her own figures keep inside their borders too, and so do their stars" {
  set_time_limit(3m)
  recipe = Recipe { ..usual_recipe, seed: "own {each(0..12)}" }
  company = atlas_of(kit_figures[..each(1, 8)], recipe: recipe, limit: 30)
  atlas = with_own(company, [staff, raven, square])
  expect atlas.fits.size >= company.fits.size + 2
  expect_drawings_at_home(atlas)
  for hemisphere in Hemisphere.all { expect_stars_at_home(atlas, hemisphere) }
}

test "so do any doodles, of which most find a place" {
  set_time_limit(3m)
  var placed = 0
  for seed in 0..60 {
    company = atlas_of(kit_figures[..seed % 10], limit: [18, 30][seed % 2])
    atlas = with_own(company, List.filled_by(4, i => doodle(4 * seed + i)))
    placed += atlas.fits.size - company.fits.size
    expect_drawings_at_home(atlas)
    for hemisphere in Hemisphere.all {
      if atlas.fits.any(fit => fit.hemisphere() == hemisphere) {
        expect_stars_at_home(atlas, hemisphere)
      }
    }
  }

  expect placed > 220
}

test "so do drawings whose stars she has chosen, however many she moves" {
  set_time_limit(3m)
  recipe = Recipe { ..usual_recipe, seed: "by hand {each(0..6)}" }
  found = with_own(atlas_of(kit_figures[..each(4, 16)], recipe: recipe, limit: 30), [staff, raven])
  atlas = bent_by_hand(found, 300)
  expect atlas.fits.count(fit => found.fits.has(fit)) <= 2
  expect_drawings_at_home(atlas)
  for hemisphere in Hemisphere.all { expect_stars_at_home(atlas, hemisphere) }
}

test "a search sets no border through a drawing that she has bent, locked or not" {
  set_time_limit(3m)
  seed = each(0..16)
  (density, count) = [(1400, 8), (600, 20)][seed % 2]
  recipe = Recipe { ..usual_recipe, seed: "by hand {seed}", density }
  found = with_own(atlas_of(kit_figures[..count], recipe: recipe, limit: 30), [staff, raven])
  var bent = bent_by_hand(found, 300)
  for fit in copy bent.fits[..bent.fits.size / 2] { bent.lock(fit.figure) }
  for variation in 0..4 {
    var atlas = copy bent
    finding.search_again(edit atlas, atlas.folio.kit(), variation)
    expect atlas.fits != bent.fits
    expect_drawings_at_home(atlas)
  }
}

test "nor through the opening atlas's Moth, once its wing bows far out" {
  var atlas = opening_atlas()
  moth = copy atlas.fit_of(:moth) else panic("there's a moth")
  expect star_choice.choose(edit atlas, moth.stars[0], atlas.sky.stars[1303]) is none
  atlas.lock(:moth)
  finding.search_again(edit atlas, kit_figures, each(0..8))
  expect_drawings_at_home(atlas)
}

fn expect_drawings_at_home(atlas: Atlas) {
  for hemisphere in Hemisphere.all {
    for region in regions(landmarks_of(atlas.fits, hemisphere)) {
      outlines = runs_of(region.outline)
      for cut in engrave_fit(atlas.fit_of(region.figure) else panic("it has a territory")) {
        for run in runs_of(cut.outline) {
          expect run.all(at => encloses(outlines, at) and at.length() < chart_radius)
        }
      }
    }
  }
}

// These skies offer places where two drawings would all but touch, or the Harp bow far out.
test "drawings whose long sides bow out still keep off each other and the equator" {
  (seed, density, count) = each(("s 1599", 600, 20), ("s 2194", 1400, 20), ("s 598", 1400, 8))
  recipe = Recipe { ..usual_recipe, seed, density }
  atlas = atlas_of(kit_figures.reversed()[..count], recipe: recipe, limit: 30)
  for hemisphere in Hemisphere.all {
    inks = atlas.fits.filter(fit => fit.hemisphere() == hemisphere).map(fit => {
      engrave_fit(fit).flat_map(cut => runs_of(cut.outline).flat_map(run => run))
    })

    for i, ink in inks {
      expect ink.all(at => at.length() < chart_radius)
      for other in inks[..i] {
        expect Footprint(ink).is_clear_of(Footprint(other), 1.0)
          or ink.all(at => other.all(near => distance(at, near) > 1.5))
      }
    }
  }
}
