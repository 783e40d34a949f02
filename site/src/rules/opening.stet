// The atlas that a first visit opens with.
import ../kit/figures { Figure, kit_figures }
import ./atlas { Atlas }
import ./band { Band }
import ./finding
import ./sky { Recipe, Sky }

const first_figures: List<Figure> = [
  :duck, :egg, :ladle, :owl, :hare, :fox, :tortoise, :serpent, :moth, :whale, :boat, :kettle, :key,
  :tree,
]

pub fn opening_atlas() -> Atlas {
  recipe = Recipe { seed: "first light", density: 1400, band: Band { tilt: 62, crossing: 40 } }
  var atlas = Atlas(Sky(recipe), 18, Set.of(first_figures))
  finding.search_again(edit atlas, kit_figures, 0)
  atlas
}

expect opening_atlas().fits.size == first_figures.size
