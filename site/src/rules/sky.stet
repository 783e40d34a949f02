// A sky is scattered once from its recipe. Other files can read its stars but can't write them, and
// no function here changes a Sky, so nothing can move a star.
import fnv
import json { Json }
import random
import ./band { Band, Position }
import ./star { Magnitude, Star }

pub const min_density = 600
pub const max_density = 2400

// The number of stars in the open sky, to which the band adds its own.
pub type Density = Int where min_density <= it <= max_density

pub data Recipe { seed: Text, density: Density, band: Band }
pub Recipe is Json

pub type Sky { pub readonly recipe: Recipe, pub readonly stars: List<Star> }
  // A record keeps only the recipe and some ids, so those have to be enough to tell the stars.
  claim @stars == stars_for(@recipe)
  claim every i, a in @stars {
    every j, b in @stars { i == j or a.id != b.id }
  }

// A seed stands for two long lists of stars, and the density says how many to take from each.
// All those from the first list shine. The second has faint ones, which show only where the band
// lights them. So the density and the band change which stars are seen, and never where they are.
pub fn Sky.new(recipe: Recipe) -> Sky {
  claim result.recipe == recipe

  Sky { recipe, stars: stars_for(recipe) }
}

fn stars_for(recipe: Recipe) -> List<Star> { open_stars(recipe) + band_stars(recipe) }

// Each use of the seed has random numbers of its own, so that none disturbs another.
pub type Purpose = open_stars | band_stars | search | band_clouds

pub fn numbers_for(seed: Str, purpose: Purpose, variation: Int = 0) -> random.Rng {
  random.stream(fnv.hash_64("{seed} {variation}"), Int(purpose))
}

fn open_stars(recipe: Recipe) -> List<Star> {
  var stars = all_open_stars(recipe.seed)
  stars.truncate(recipe.density)
  stars
}

fn band_stars(recipe: Recipe) -> List<Star> {
  claim every star in result {
    any faint in all_faint_stars(recipe.seed) { faint.star == star }
  }

  claim every later in 0..result.size {
    every earlier in 0..later { result[earlier].id < result[later].id }
  }

  taken = all_faint_stars(recipe.seed)[..3 * recipe.density]
  lit = taken.filter(faint => faint.least_glow < recipe.band.glow_at(position_of(faint.star)))
  lit.map(faint => faint.star)
}

// The two lists are made from the seed alone, so no setting can have a say in where a star is.
fn all_open_stars(seed: Str) -> List<Star> {
  claim result.size == max_density and every i, star in result { star.id == i }

  var rng = numbers_for(seed, :open_stars)
  List.filled_by(max_density, id => scatter(edit rng, id, natural_magnitude(rng.float())))
}

data FaintStar { star: Star, least_glow: F64 }

fn all_faint_stars(seed: Str) -> List<FaintStar> {
  claim result.size == 3 * max_density
  claim every i, faint in result {
    faint.star.id == max_density + i and faint.star.magnitude >= 550
  }

  var rng = numbers_for(seed, :band_stars)
  List.filled_by(3 * max_density, i => {
    magnitude = 550 + rng.below(100)
    star = scatter(edit rng, max_density + i, magnitude)
    FaintStar { star, least_glow: rng.float() }
  })
}

// Puts a star anywhere on the sphere, with no place likelier than another.
fn scatter(edit rng: random.Rng, id: Int, magnitude: Magnitude) -> Star {
  longitude = rng.below(3600)
  latitude = ((2.0 * rng.float() - 1.0).asin().to_degrees() * 10.0).round()
  Star { id, longitude, latitude: latitude.to_int_clamped(-900, 900), magnitude }
}

// As in our own sky, each magnitude has two or three times as many stars as the one before.
fn natural_magnitude(chance: F64) -> Magnitude {
  (550.0 + 230.0 * (0.004 + 0.996 * chance).log10()).to_int_clamped(0, 549)
}

fn position_of(star: Star) -> Position {
  Position { longitude: F64(star.longitude) / 10.0, latitude: F64(star.latitude) / 10.0 }
}

pub proof fn settings_move_no_star(a: Sky, b: Sky) {
  require a.recipe.seed == b.recipe.seed

  // A star that's in both skies is in the same place, and just as bright.
  claim every star in a.stars {
    every other in b.stars {
      if star.id == other.id { star == other }
    }
  }

  // Only a lower density can take a bright star away.
  claim if a.recipe.density <= b.recipe.density {
    every star in a.stars {
      if star.magnitude < 450 { b.stars.has(star) }
    }
  }
}
