import random
import ../kit/drawing { Drawing }
import ../kit/samples { raven, staff }
import ../kit/figures { kit_figures }
import ../rules/fit { Limit }
import ../rules/helpers { atlas_of, bent_by_hand, full_atlas, usual_recipe, with_own }
import ../rules/opening { opening_atlas }
import ../rules/sky { Density, Recipe }
import ../rules/star { Hemisphere }

test "in a crowded sky, names stay on the chart, off each other, and beside their own figures" {
  atlas = full_atlas(recipe: Recipe { ..usual_recipe, seed: "labels {each(0..4)}" })
  expect_clear_names(atlas.fits, figure => figure.title)
}

// Each of these skies has a figure that's hemmed in, with hardly room for a long name.
const tight_skies: List<(Text, Density, Limit)> = [
  ("s 314", 2400, 30),
  ("s 344", 2400, 8),
  ("s 435", 600, 30),
  ("s 515", 2400, 30),
  ("s 524", 2400, 8),
  ("s 535", 1400, 30),
  ("s 4344", 600, 30),
  ("s 4934", 2400, 8),
  ("s 5077", 1400, 8),
  ("s 5774", 2400, 18),
  ("s 6303", 600, 18),
  ("s 9427", 1400, 18),
  ("s 9456", 600, 30),
]

const longest_name = "Grandmother Duck of the Reed"

fn tight_fits(index: Int) -> List<Fit> {
  (seed, density, limit) = tight_skies[index]
  recipe = Recipe { ..usual_recipe, seed, density }
  atlas_of(kit_figures.reversed(), recipe: recipe, limit: limit).fits
}

test "so do the longest names that can be typed" {
  expect_clear_names(tight_fits(each(0..tight_skies.size)), _ => longest_name)
}

test "so do names of any length, in whatever order the figures were found" {
  set_time_limit(2m)
  var fits = tight_fits(each(0..tight_skies.size)), rng = random.new(1)
  for _ in 0..30 {
    rng.shuffle(edit fits)
    lengths = kit_figures.map(_ => 1 + rng.below(28))
    expect_clear_names(fits, figure => longest_name.first_chars(lengths[figure.rank()]))
  }
}

test "so do her own figures', with the longest Latin names" {
  set_time_limit(2m)
  drawings = List.filled_by(8, i => {
    Drawing { ..if i % 2 == 0 { raven } else { staff }, latin: "Corvus Maximus Antiquorum {i}" }
  })

  recipe = Recipe { ..usual_recipe, seed: "latin {each(0..40)}" }
  atlas = with_own(atlas_of(kit_figures[..8], recipe: recipe, limit: 30), drawings)
  expect atlas.fits.size > 12
  expect_clear_names(atlas.fits, _ => "Crow")
}

test "so do those of figures whose stars she has chosen" {
  set_time_limit(3m)
  recipe = Recipe { ..usual_recipe, seed: "by hand {each(0..6)}" }
  found = with_own(atlas_of(kit_figures[..12], recipe: recipe, limit: 30), [staff, raven])
  expect_clear_names(bent_by_hand(found, 300).fits, _ => "The Tortoise")
}

fn expect_clear_names(all: [Fit], name_of: fn(Figure) -> Text) {
  for hemisphere in Hemisphere.all {
    fits = all.filter(fit => fit.hemisphere() == hemisphere)
    labels = place_labels(fits, fits.map(fit => name_of(fit.figure)))
    for label in labels {
      expect box_points(label.middle, label.half).all(at => at.length() < chart_radius)
      expect labels.count(other => overlap(label, other)) == 1
      nearest = fits.min_by(fit => footprint_of(fit).distance_to(label.middle))
      expect nearest?.figure == label.figure
    }
  }
}

type WordLength = Int where 1 <= it <= 14

const open_sky: List<Fit> = atlas_of([:duck]).fits

test "where there's room, any name is as large as its best break allows" (
  lengths: [WordLength; 5],
  is_wide: [Bool; 5],
) {
  words = List.filled_by(5, i => (if is_wide[i] { "W" } else { "i" }).repeat(lengths[i]))
  name = words.join(" ").first_chars(each(12, 20, 28)).trim()
  var narrowest = width_in_ems(name)
  for at, letter in name.bytes {
    if letter == ' ' {
      narrowest = min(narrowest, max(width_in_ems(name[..at]), width_in_ems(name[at + 1..])))
    }
  }

  expect place_labels(open_sky, [name])[0].font_size.is_near(min(18.0, 190.0 / narrowest), 1e-9)
}

test "in the opening atlas, every name can be long and still print at 5 pt on A4" {
  for hemisphere in Hemisphere.all {
    fits = opening_atlas().fits.filter(fit => fit.hemisphere() == hemisphere)
    expect place_labels(fits, fits.map(_ => longest_name)).all(label => label.font_size >= 13.7)
  }
}

test "a short name keeps to one line, and a long one is no wider than the limit" {
  short = ways_to_set(Model { figure: :duck }, "The Duck")[0]
  expect short.font_size == 18.0 and short.lines == ["The Duck"]
  long = ways_to_set(
    Model { figure: :duck },
    each("Grandmother Duck of the Reeds", "Supercalifragilistic"),
  )[0]
  expect long.half.x.is_near(95.0, 1e-9)
}
