import ../reading { encloses, nearly_encloses, runs_of }
import ../rules/catalog { catalog }
import ../rules/helpers { full_atlas, usual_recipe }
import ../rules/sky { Recipe }
import ../rules/star { Hemisphere }
import ../rules/territory { landmarks_of }
import ./engraving { engrave_fit }

test "two figures share one straight border, halfway between them" {
  found = regions([
    Landmark { figure: :duck, at: point(-100.0, 0.0) },
    Landmark { figure: :egg, at: point(200.0, 0.0) },
  ])

  expect found.map(region => region.frontier) == ["M50 -470L50 470", ""]
}

test "every star is inside the border of the territory that the index gives it, and no other" {
  atlas = full_atlas(recipe: Recipe { ..usual_recipe, seed: "borders {each(0..4)}" })
  hemisphere = each(Hemisphere.north, Hemisphere.south)
  drawn = regions(landmarks_of(atlas.fits, hemisphere)).map(it => (it.figure, runs_of(it.outline)))
  for entry in catalog(atlas).filter(entry => entry.star.hemisphere() == hemisphere) {
    at = entry.star.point()
    expect drawn.count(((_, outlines)) => encloses(outlines, at)) == 1
    expect drawn.any(
      ((figure, outlines)) => entry.territory == :figure(figure) and nearly_encloses(outlines, at)
    )
  }
}

test "every drawing lies within its own territory and its hemisphere, so none overlaps another" {
  atlas =
    full_atlas(recipe: Recipe { ..usual_recipe, seed: "borders {each(0..4)}" }, limit: each(18, 30))
  for hemisphere in Hemisphere.all {
    for region in regions(landmarks_of(atlas.fits, hemisphere)) {
      outlines = runs_of(region.outline)
      for cut in engrave_fit(atlas.fit_of(region.figure) else panic("it has a territory")) {
        for run in runs_of(cut.outline) {
          expect run.all(at => encloses(outlines, at) and at.length() < chart_radius)
        }
      }
    }
  }
}
