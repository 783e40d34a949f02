import ../rules/atlas { Atlas }
import ../rules/helpers { atlas_of, full_atlas, usual_recipe }
import ../rules/sky { Recipe }
import ../rules/star { Hemisphere }

test "in a crowded sky, names stay on the chart, off each other, and beside their own figures" {
  atlas = full_atlas(recipe: Recipe { ..usual_recipe, seed: "labels {each(0..4)}" })
  expect_clear_names(atlas, figure => figure.title)
}

// In each of these skies, a name once ran over the equator, lay on another or strayed to a
// neighbor.
test "so do the longest names that can be typed" {
  (seed, density, limit) = each(
    ("s 314", 2400, 30),
    ("s 344", 2400, 8),
    ("s 435", 600, 30),
    ("s 515", 2400, 30),
    ("s 524", 2400, 8),
    ("s 535", 1400, 30),
    ("s 4344", 600, 30),
    ("s 4934", 2400, 8),
    ("s 5077", 1400, 8),
    ("s 5774", 2400, 18),
    ("s 6303", 600, 18),
    ("s 9427", 1400, 18),
    ("s 9456", 600, 30),
  )
  recipe = Recipe { ..usual_recipe, seed, density }
  atlas = atlas_of(Figure.all.reversed(), recipe: recipe, limit: limit)
  expect_clear_names(atlas, _ => "Grandmother Duck of the Reed")
}

fn expect_clear_names(atlas: Atlas, name_of: fn(Figure) -> Text) {
  for hemisphere in Hemisphere.all {
    fits = atlas.fits.filter(fit => fit.hemisphere() == hemisphere)
    labels = place_labels(fits, fits.map(fit => name_of(fit.figure)))
    for label in labels {
      expect box_points(label.middle, label.half).all(at => at.length() < chart_radius)
      expect labels.count(other => overlap(label, other)) == 1
      nearest = fits.min_by(fit => footprint_of(fit).distance_to(label.middle))
      expect nearest?.figure == label.figure
    }
  }
}

test "a long name is set smaller, so that it's no wider than the limit" {
  expect unplaced(:duck, "The Duck").font_size == 18.0
  expect unplaced(:duck, "Grandmother Duck of the Reeds").half.x.is_near(95.0, 1e-9)
}
