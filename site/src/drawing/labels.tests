import ../rules/helpers { full_atlas, usual_recipe }
import ../rules/sky { Recipe }
import ../rules/star { Hemisphere }

test "in a crowded sky, names stay on the chart, off each other, and beside their own figures" {
  atlas = full_atlas(recipe: Recipe { ..usual_recipe, seed: "labels {each(0..4)}" })
  for hemisphere in Hemisphere.all {
    fits = atlas.fits.filter(fit => fit.hemisphere() == hemisphere)
    labels = place_labels(fits, fits.map(fit => Text(fit.figure.title)))
    for label in labels {
      expect box_points(label.middle, label.half).all(at => at.length() < chart_radius)
      expect labels.count(other => overlap(label, other)) == 1
      nearest = fits.min_by(fit => footprint_of(fit).distance_to(label.middle))
      expect nearest?.figure == label.figure
    }
  }
}

test "a long name is set smaller, so that it's no wider than the limit" {
  expect unplaced(:duck, "The Duck").font_size == 18.0
  expect unplaced(:duck, "Grandmother Duck of the Reeds").half.x.is_near(95.0, 1e-9)
}
