// Skies and fits for the tests of the rules.
import random
import ../kit/drawing { Drawing }
import ../kit/figures { Figure, kit_figures }
import ../kit/model { Model }
import ./atlas { Atlas }
import ./band { Band }
import ./catalog { catalog }
import ./finding
import ./fit { Fit, Limit, key_points }
import ./index { designation }
import ./plane { Point, distance }
import ./sky { Recipe, Sky }
import ./star { Star }
import ./star_choice

pub const usual_recipe = Recipe {
  seed: "first light",
  density: 1400,
  band: Band { tilt: 60, crossing: 40 },
}

// Lays a large figure on the northern hemisphere, and takes the bright star nearest each key point.
pub fn rough_fit(sky: Sky, figure: Figure, corner: Point) -> Fit {
  stars = key_points(Model { figure }, false).map(at => nearest_bright(sky, corner + at * 3.0))
  Fit { figure, is_mirrored: false, stars }
}

pub fn nearest_bright(sky: Sky, at: Point) -> Star {
  bright = sky.stars.filter(star => star.is_bright() and star.hemisphere() == :north)
  bright.min_by(star => distance(star.point(), at)) else panic("the sky has bright stars")
}

// An atlas in which the whole kit has been searched for.
pub fn full_atlas(recipe: Recipe = usual_recipe, limit: Limit = 18) -> Atlas {
  atlas_of(kit_figures, recipe: recipe, limit: limit)
}

// In so thin a sky, with so strict a limit, a figure has hardly anywhere else to go.
pub fn cramped_atlas() -> Atlas {
  full_atlas(recipe: Recipe { ..usual_recipe, density: 600 }, limit: 5)
}

pub fn atlas_of(figures: [Figure], recipe: Recipe = usual_recipe, limit: Limit = 18) -> Atlas {
  var atlas = Atlas(Sky(recipe), limit, Set.of(figures))
  finding.search_again(edit atlas, kit_figures, 0)
  atlas
}

// The first figure that `with_own` adds.
pub const hers = Figure.own(1)

// Adds these figures of her own, with the ids 1, 2 and so on, and searches for each.
pub fn with_own(take atlas: Atlas, drawings: [Drawing], variation: Int = 0) -> Atlas {
  for i, drawing in drawings {
    expect atlas.folio.faults(i + 1, drawing) == []
    atlas.draw(i + 1, Frozen.of(drawing))
    finding.choose(edit atlas, :own(i + 1), variation)
  }

  atlas
}

// The star that the index gives this name.
pub fn star_named(atlas: Atlas, name: Str) -> Star {
  catalog(atlas).first_where(entry => designation(entry, atlas.folio) == name)?.star
    else panic("the index has it")
}

// Tries to move key points at random, each to one of the few bright stars that are nearest to it.
pub fn bent_by_hand(take atlas: Atlas, tries: Int, seed: Int = 0) -> Atlas {
  var rng = random.new(seed)
  bright = atlas.sky.stars.filter(star => star.is_bright())
  for _ in 0..tries {
    keys = atlas.fits.flat_map(fit => fit.stars)
    from = keys[rng.below(keys.size)]
    near = bright.filter(star => star.hemisphere() == from.hemisphere())
    to = near.sorted_by(star => distance(star.point(), from.point()))[1 + rng.below(6)]
    _ = star_choice.choose(edit atlas, from, to)
  }

  atlas
}
