// What has to be written down to make an atlas again. The stars aren't, since the recipe gives
// them.
import json { Json }
import ../kit/figures { Figure }
import ./atlas { Atlas }
import ./fit { Fit, Limit }
import ./sky { Recipe, Sky }

pub data Find { figure: Figure, is_mirrored: Bool, star_ids: List<Int>, is_locked: Bool }
pub data Record { recipe: Recipe, limit: Limit, chosen: List<Figure>, finds: List<Find> }

pub Find is Json
pub Record is Json

pub fn record_of(atlas: Atlas) -> Record {
  Record {
    recipe: atlas.sky.recipe,
    limit: atlas.limit,
    chosen: atlas.chosen.keys(),
    finds: atlas.fits.map(fit => Find {
      figure: fit.figure,
      is_mirrored: fit.is_mirrored,
      star_ids: fit.stars.map(star => star.id),
      is_locked: atlas.locked.has(fit.figure),
    }),
  }
}

// A record may have been edited by hand, so each find has to earn its place as a new one would.
pub fn Record.restore(self) -> Atlas {
  var atlas = Atlas(Sky(@recipe), @limit, Set.of(@chosen))
  stars_by_id = Map.of(atlas.sky.stars, star => (star.id, star))
  for find in @finds {
    stars = find.star_ids.filter_map(id => stars_by_id.get(id))
    fit = Fit { figure: find.figure, is_mirrored: find.is_mirrored, stars }
    if atlas.place(fit) and find.is_locked { atlas.lock(fit.figure) }
  }

  atlas
}
