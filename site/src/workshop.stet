// The atlas that's being worked on. The views read it here, and change it through these functions.
import ./kit/figures { Figure }
import ./rules/atlas { Atlas }
import ./rules/band { Band }
import ./rules/catalog { catalog }
import ./rules/finding
import ./rules/sky { Recipe, Sky }

pub var atlas = first_atlas()

pub live sky = @atlas.sky
pub live fits = @atlas.fits
pub live recipe = @sky.recipe
pub live entries = catalog(@atlas)

fn first_atlas() -> Atlas {
  band = Band { tilt: 62, crossing: 40 }
  var first = Atlas(Sky(Recipe { seed: "first light", density: 1400, band }), 18)
  first.chosen = Set.of(Figure.all)
  finding.search_again(edit first, Figure.all, 0)
  first
}
